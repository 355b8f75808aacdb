// On a narrow screen a selection's detail is below its list, where a change wouldn't be seen.
pub fn is_detail_below() -> Bool { Window.matches_media("(max-width: 70rem)") }

pub fn reveal_detail() {
  if is_detail_below() { Window.scroll_to("detail") }
}
