// Reading what the server sends.
import json
import time
import server/scenarios { Reply, TestClient }

// Returns the id of the row that a request added.
pub fn added(reply: Reply) -> Text {
  expect reply.status() == 201
  reply.text_at("id")
}

pub fn moment(text: Str) -> Moment { time.parse(text) else panic("it's a time") }

pub const change_names: [Str] = [
  "driving_change",
  "on_duty_change",
  "eleven_hour_change",
  "fourteen_hour_change",
  "rest_break_change",
  "breach_change",
]

// Returns the six changes in hours of each item in a reply's list.
pub fn changes_in(reply: Reply, list: Str) -> List<List<Int>> {
  List.filled_by(reply.int_at("{list}.size"), i => {
    change_names.map(name => reply.int_at("{list}.{i}.{name}"))
  })
}

// Follows every page of a search, two rows at a time, and returns each row's size.
pub fn sizes_at(viewer: TestClient, path: Str) -> List<Int> {
  var sizes = List<Int>(), after = ""
  loop {
    page = viewer.get("{path}&limit=2&after={after}")
    for i in 0..page.int_at("items.size") { sizes.push(page.int_at("items.{i}.size")) }
    after = json.parse(page.body).at("next").opt_text() else {
      expect page.int_at("total") == sizes.size
      return sizes
    }
  }
}
