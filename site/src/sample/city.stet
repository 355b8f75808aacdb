// The made-up subway of the sample daybook.
import ../rules/network { Line, Network }

pub const subway = Network {
  lines: [
    Line {
      name: "Harbor",
      color: :red,
      stations: [
        "Ferry Quay", "Saltworks", "Old Mint", "Market Cross", "Cathedral", "Union Square",
        "Foundry", "North Gate",
      ],
    },
    Line {
      name: "River",
      color: :blue,
      stations: [
        "Airport", "Gasworks", "Canal Street", "Market Cross", "Library", "University",
        "Observatory",
      ],
    },
    Line {
      name: "Garden",
      color: :green,
      stations: [
        "Orchard End", "Linden Park", "Museum", "Union Square", "Weavers Row", "Canal Street",
        "Stadium",
      ],
    },
  ],
}
