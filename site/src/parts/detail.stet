import extra/data_table { Query }

// On a narrow screen a selection's detail is below its list, where a change wouldn't be seen.
pub fn is_detail_below() -> Bool { Window.matches_media("(max-width: 70rem)") }

pub fn reveal_detail() {
  if is_detail_below() { scroll_once_drawn() }
}

// A link scrolls to the top after its handler has run, so this waits for the next frame.
action scroll_once_drawn() {
  restart if running

  _ = await Window.next_frame()
  await next_draw()
  Window.scroll_to("detail")
}

// Turns a list to the page that has the row at this position, if it has such a row.
pub fn turned_to(query: Query, position: Size?) -> Query {
  query.with_page((position else return query) / query.page_size + 1)
}
