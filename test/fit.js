// Lists the ways in which the page, as it's drawn now, doesn't fit a screen of this size.
function misfits(width, height, isTouch, daybook) {
  const found = []
  const shown = selector => [...document.querySelectorAll(selector)].filter(it => it.checkVisibility())
  const nameOf = it => (it.ariaLabel ?? it.innerText).trim().slice(0, 20)
  const spills = it => it.scrollWidth > it.clientWidth
  const isOnScreen = it => {
    const box = it.getBoundingClientRect()
    return box.left >= 0 && box.top >= 0 && box.right <= width && box.bottom <= height
  }
  const isUncovered = it => {
    const box = it.getBoundingClientRect()
    return [box.left + 1, box.left + box.width / 2, box.right - 1]
      .every(x => it.contains(document.elementFromPoint(x, box.top + box.height / 2)))
  }

  if (innerWidth != width || spills(document.documentElement)) found.push("the page is too wide")

  // What's too wide has to wrap, or scroll in a box of its own. Cutting it off won't do. A data
  // table's own box reaches a little beyond its panel, so there the other parts are checked.
  for (const it of shown("main, dialog, .panel:not(:has(> .data-table)), .panel-bar, .panel-foot")) {
    if (spills(it)) found.push(`something spills out of "${nameOf(it)}"`)
  }

  for (const it of shown("dialog, :popover-open").filter(it => it.innerText.trim())) {
    if (!isOnScreen(it)) found.push(`"${nameOf(it)}" runs off the screen`)
  }

  const mayBeCovered = shown("dialog, .shell :popover-open:not([aria-label=Notifications])").length > 0
  const links = shown(".shell > header nav a"), tools = shown(".tools > button")
  if (links.length != 6 || tools.length != 3) found.push("a control is missing")
  if (tools.at(-1).innerText.trim() != daybook) found.push("the daybook isn't named")
  for (const it of [...links, ...tools]) {
    if (!isOnScreen(it) || spills(it)) found.push(`"${nameOf(it)}" is cut off`)
    else if (!mayBeCovered && !isUncovered(it)) found.push(`"${nameOf(it)}" is covered`)
  }
  for (const it of isTouch ? tools : []) {
    if (Math.min(it.offsetWidth, it.offsetHeight) < 44) found.push(`"${nameOf(it)}" is too small`)
  }

  const brand = document.querySelector(".brand")
  if (width >= 1280 && brand.scrollHeight > brand.clientHeight) found.push("the page's name is hidden")

  return found
}
