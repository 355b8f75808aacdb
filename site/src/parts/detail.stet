// On a narrow screen a selection's detail is below its list, where a change wouldn't be seen.
pub fn reveal_detail() {
  if Window.matches_media("(max-width: 70rem)") { Window.scroll_to("detail") }
}
