// Reading what the server sends.
import json
import time
import server/scenarios { Reply, TestClient }

// Returns the id of the row that a request added.
pub fn added(reply: Reply) -> Text {
  expect reply.status() == 201
  reply.text_at("id")
}

pub fn moment(text: Str) -> Moment { time.parse(text) else panic("it's a time") }

pub const change_names: [Str] = [
  "driving_change",
  "on_duty_change",
  "eleven_hour_change",
  "fourteen_hour_change",
  "rest_break_change",
  "breach_change",
]

// Returns the six changes in hours of each item in a reply's list.
pub fn changes_in(reply: Reply, list: Str) -> List<List<Int>> {
  List.filled_by(reply.int_at("{list}.size"), i => {
    change_names.map(name => reply.int_at("{list}.{i}.{name}"))
  })
}

// Returns one text field of each of a reply's `items`.
pub fn texts_in(reply: Reply, field: Str) -> List<Text> {
  List.filled_by(reply.int_at("items.size"), i => reply.text_at("items.{i}.{field}"))
}

// Returns every page of a list or a search. Only the last may be short, and only the first empty.
pub fn all_pages(viewer: TestClient, path: Str, limit: Int) -> List<Reply> {
  separator = if path.has('?') { "&" } else { "?" }
  var pages = List<Reply>(), after = ""
  loop {
    page = viewer.get("{path}{separator}limit={limit}&after={after}")
    (count, next) = (page.int_at("items.size"), json.parse(page.body).at("next").opt_text())
    expect count == limit or (count < limit and next is none)
    expect count > 0 or pages.is_empty()
    pages.push(page)
    after = next else return pages
  }
}

// Follows every page of a search, two rows at a time, and returns each row's size.
pub fn sizes_at(viewer: TestClient, path: Str) -> List<Int> {
  pages = all_pages(viewer, path, limit: 2)
  sizes = pages.flat_map(page => {
    List.filled_by(page.int_at("items.size"), i => page.int_at("items.{i}.size"))
  })

  for page in pages { expect page.int_at("total") == sizes.size }
  sizes
}
