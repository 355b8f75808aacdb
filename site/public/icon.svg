<svg xmlns="http://www.w3.org/2000/svg" viewBox="0 0 32 32">
  <rect width="32" height="32" rx="7" fill="#e8590c"/>
  <path d="M7 8h5M11 16h9M15 24h10" stroke="#fff" stroke-width="5" stroke-linecap="round"/>
</svg>
