// Drawn filters, orders and page sizes, on the desks that model.tests draws.
import csv
import json
import random { Rng }
import sim
import sql
import server/scenarios
import ./helpers/draws { pick }
import ./helpers/replies { all_pages, change_names, moment }
import ./helpers/requests { search_path }
import ./helpers/scenes { by_hand, with_server }
import ./helpers/tripwires { set_tripwires }
import ./model { Day, Model, User, draw_desk }

// A result's fields, each as it's written in a reply.
type Row = Map<Text, Text>

// A row, whether or not it's hidden from the user who's searching.
data Stored { row: Row, is_seen: Bool }

fn edit_fields(model: Model, day: Day, at: Int) -> Row {
  sent = day.edits[at].sent
  carrier = model.carriers.first_where(each => each.id == day.driver.carrier_id)
    else panic("a driver has a carrier")
  var row: Row = Map.of_pairs([
    ("carrier_id", carrier.id),
    ("carrier", carrier.name),
    ("driver_id", day.driver.id),
    ("driver", day.driver.name),
    ("day", day.date),
    ("editor", sent.editor),
    ("edited_at", sent.edited_at),
    ("reason", sent.reason),
    ("start", "{sent.start}"),
    ("end", "{sent.end}"),
    ("status", sent.status),
    ("size", "{day.size_of(at)}"),
  ])
  for i, change in day.changes_of(at) { row[change_names[i]] = "{change}" }

  row
}

fn edit_rows(model: Model, user: User) -> List<Stored> {
  var rows = List<Stored>()
  for day in model.days {
    for at, each in day.edits {
      var row = edit_fields(model, day, at)
      row["id"] = each.id
      row["findings"] = "{each.findings.size}"
      rows.push(Stored { row, is_seen: model.sees_day(user, day) })
    }
  }

  rows
}

fn finding_rows(model: Model, user: User) -> List<Stored> {
  var rows = List<Stored>()
  for day in model.days {
    for at, about in day.edits {
      for finding in about.findings {
        var row = edit_fields(model, day, at)
        row["id"] = finding.id
        row["edit_id"] = about.id
        row["verdict"] = finding.verdict
        row["note"] = finding.note
        row["auditor"] = finding.auditor
        row["recorded_at"] = finding.recorded_at
        rows.push(Stored { row, is_seen: model.sees_day(user, day) })
      }
    }
  }

  rows
}

// ## Fields

type Kind = number | time | date | id | text

table kind_of(field: Str) -> Kind {
  "start" or "end" or "size" or "findings" => :number
  "driving_change" or "on_duty_change" or "breach_change" => :number
  "eleven_hour_change" or "fourteen_hour_change" or "rest_break_change" => :number
  "edited_at" or "recorded_at"             => :time
  "day"                                    => :date
  "id" or "carrier_id" or "driver_id" or "edit_id" => :id
  else                                     => :text
}

fn value_of(row: Row, field: Str) -> Text { row.get(field) else panic("the row has that field") }

// Values compare and sort as their keys do.
fn key_of(row: Row, field: Str) -> (Int, Text) {
  value = value_of(row, field)
  match kind_of(field) {
    :number => (value.to_int() else panic("it's a number"), "")
    :time => (moment(value).micros(), "")
    :date | :id | :text => (0, value)
  }
}

fn quoted(text: Str) -> Text { "\"{text.replace("\\", "\\\\").replace("\"", "\\\"")}\"" }

fn literal(row: Row, field: Str) -> Text {
  value = value_of(row, field)
  if kind_of(field) is :id | :text { quoted(value) } else { value }
}

// ## Drawn searches

// A filter, and whether each row passes it.
data Filter { text: Text, passes: List<Bool> }

// Some of these are on another date in UTC than the one that's written.
const edge_dates_and_times: [Str] = [
  "0001-01-01",
  "0001-01-01T09:00:00Z",
  "1969-12-31",
  "1969-12-31T12:00:00Z",
  "1970-01-01",
  "2027-01-01T20:00:00-05:00",
  "2027-01-02T03:00:00+05:30",
  "9999-12-31",
  "9999-12-31T23:59:59.999999Z",
]

fn date_and_time_fields(row: Row) -> List<Text> {
  row.keys().filter(field => kind_of(field) is :date | :time)
}

fn draw_date_or_time(edit rng: Rng, rows: [Row]) -> Text {
  if rng.chance(0.3) { return pick(edit rng, edge_dates_and_times) }
  value = value_of(pick(edit rng, rows), pick(edit rng, date_and_time_fields(rows[0])))
  if rng.chance(0.5) { value[..10] } else { value }
}

// Returns a number that has the sign of a - b. Two times go by the microsecond, and any other pair
// by the day in UTC.
fn compare_dates_or_times(a: Str, b: Str) -> Int {
  micros =
    [a, b].map(each => moment(if each.has('T') { each } else { "{each}T00:00:00Z" }).micros())
  unit = if a.has('T') and b.has('T') { 1 } else { 86_400_000_000 }
  micros[0].floor_div(unit) - micros[1].floor_div(unit)
}

// Each side is a date or a time, and a field or a value. A list may have both dates and times.
fn draw_date_comparison(edit rng: Rng, rows: [Row]) -> Filter {
  sides = List.filled_by(2, _ => {
    if rng.chance(0.6) {
      pick(edit rng, date_and_time_fields(rows[0]))
    } else {
      draw_date_or_time(edit rng, rows)
    }
  })

  listed = List.filled_by(rng.below(4), _ => draw_date_or_time(edit rng, rows))
  operator = pick(edit rng, ["=", "!=", "<", "<=", ">", ">=", "in", "not in"])
  operand = if operator.ends_with("in") { "({listed.join(", ")})" } else { sides[1] }
  Filter {
    text: "{sides[0]} {operator} {operand}",
    passes: rows.map(row => {
      values = sides.map(side => row.get(side) else side)
      order = compare_dates_or_times(values[0], values[1])
      is_listed = listed.any(each => compare_dates_or_times(values[0], each) == 0)
      match operator {
        "=" => order == 0
        "!=" => order != 0
        "<" => order < 0
        "<=" => order <= 0
        ">" => order > 0
        ">=" => order >= 0
        "in" => is_listed
        else => not is_listed
      }
    }),
  }
}

// Values come from hidden rows too, as if the user had guessed them.
fn draw_comparison(edit rng: Rng, rows: [Row]) -> Filter {
  (sample, other) = (pick(edit rng, rows), pick(edit rng, rows))
  field = pick(edit rng, sample.keys())
  if kind_of(field) is :date | :time and rng.chance(0.5) {
    return draw_date_comparison(edit rng, rows)
  }

  if kind_of(field) == :text and rng.chance(0.5) {
    part = pick(edit rng, ["FORGOT", "d", "_", "%", "\\", "'", "café", "o"])
    is_prefix = rng.chance(0.5)
    return Filter {
      text: "{field} {if is_prefix { "starts_with" } else { "contains" }} {quoted(part)}",
      passes: rows.map(row => {
        value = value_of(row, field).lower_ascii()
        if is_prefix {
          value.starts_with(part.lower_ascii())
        } else {
          value.contains(part.lower_ascii())
        }
      }),
    }
  }

  operator = pick(edit rng, ["=", "!=", "<", "<=", ">", ">=", "in"])
  operand = if operator == "in" {
    "({literal(sample, field)}, {literal(other, field)})"
  } else {
    literal(sample, field)
  }

  Filter {
    text: "{field} {operator} {operand}",
    passes: rows.map(row => {
      (found, wanted) = (key_of(row, field), key_of(sample, field))
      match operator {
        "=" => found == wanted
        "!=" => found != wanted
        "<" => found < wanted
        "<=" => found <= wanted
        ">" => found > wanted
        ">=" => found >= wanted
        else => found == wanted or found == key_of(other, field)
      }
    }),
  }
}

// Which comparisons a drawn filter is made of.
pub type Topic = anything | dates

fn draw_filter(edit rng: Rng, rows: [Row], topic: Topic, depth: Int) -> Filter {
  if depth == 0 {
    return match topic {
      :anything => draw_comparison(edit rng, rows)
      :dates => draw_date_comparison(edit rng, rows)
    }
  }

  a = draw_filter(edit rng, rows, topic, depth - 1)
  b = draw_filter(edit rng, rows, topic, rng.below(depth))
  match rng.below(3) {
    0 => Filter { text: "not ({a.text})", passes: a.passes.map(passes => not passes) }
    1 => Filter {
      text: "({a.text}) and ({b.text})",
      passes: List.filled_by(rows.size, i => a.passes[i] and b.passes[i]),
    }
    else => Filter {
      text: "({a.text}) or ({b.text})",
      passes: List.filled_by(rows.size, i => a.passes[i] or b.passes[i]),
    }
  }
}

// Each key is a field, with a minus sign if it's descending.
fn comes_before(a: Row, b: Row, order: [Text]) -> Bool {
  for key in order {
    field = key.trim_prefix("-")
    (first, second) = (key_of(a, field), key_of(b, field))
    if first != second {
      return if key == field { first < second } else { first > second }
    }
  }

  false
}

// ## Replies

fn expect_pages(user: User, path: Str, limit: Int, expected: [Row]) {
  var rows = List<Row>()
  for page in all_pages(user.client, path, limit) {
    expect page.int_at("total") == expected.size
    rows += json.parse(page.body).at("items").list(f: item => row_of(item))
  }

  expect rows == expected
}

fn row_of(item: json.Node) -> Row {
  var row = Row()
  for field in item.entries() {
    row[field.name] = field.value.as_text() else field.value.json()
  }

  row
}

fn expect_sheet(user: User, path: Str, expected: [Row]) {
  lines = csv.rows(user.client.get(path).body.trim_prefix("\u{feff}"), ',')
  expect lines.size == expected.size + 1
  for i, row in expected {
    expect lines[0].sorted() == row.keys().sorted()
    expect lines[0].last_items(6).join(",") == change_names.join(",")
    expect lines[i + 1] == lines[0].map(field => {
      value = value_of(row, field)
      if value.starts_with("=") { "'{value}" } else { value }
    })
  }
}

fn check_searches(
  edit rng: Rng,
  user: User,
  route: Str,
  stored: [Stored],
  usual_order: [Text],
  topic: Topic,
) {
  rows = stored.map(each => copy each.row)

  // The first search has no filter or sort.
  for round in 0..if rows.is_empty() { 1 } else { 5 } {
    var filter = Filter { text: "", passes: List.filled(rows.size, true) }, sort = List<Text>()
    if round > 0 {
      filter = draw_filter(edit rng, rows, topic, rng.below(3))
      sort = List.filled_by(
        rng.below(4),
        _ => "{pick(edit rng, ["", "-"])}{pick(edit rng, rows[0].keys())}",
      )
    }

    var expected = List<Row>()
    for i, each in stored {
      if each.is_seen and filter.passes[i] { expected.push(each.row) }
    }

    expected.sort_with((a, b) => comes_before(a, b, sort + usual_order))
    limit = pick(edit rng, [1, 2, 3, 7, 100])
    expect_pages(user, search_path(route, filter.text, sort.join(",")), limit, expected)
    expect_sheet(user, search_path("{route}.csv", filter.text, sort.join(",")), expected)
  }
}

// How rows are ordered where a sort leaves them tied.
const edit_order: List<Text> = ["day", "driver", "driver_id", "edited_at", "id"]

const finding_order: List<Text> = [
  "day", "driver", "driver_id", "edited_at", "edit_id", "recorded_at", "id",
]

pub fn check_all_searches(edit rng: Rng, model: Model, user: User, topic: Topic = :anything) {
  check_searches(edit rng, user, "/edits", edit_rows(model, user), edit_order, topic)
  check_searches(edit rng, user, "/findings", finding_rows(model, user), finding_order, topic)
}

// Sorts by each field that's text, in turn.
pub fn check_text_orders(edit rng: Rng, model: Model, user: User) {
  for (route, stored, usual_order) in [
    ("/edits", edit_rows(model, user), edit_order),
    ("/findings", finding_rows(model, user), finding_order),
  ] {
    var rows = stored.filter(each => each.is_seen).map(each => copy each.row)
    fields = rows.first()?.keys() else continue
    for field in fields.filter(field => kind_of(field) == :text) {
      key = "{pick(edit rng, ["", "-"])}{field}"
      rows.sort_with((a, b) => comes_before(a, b, [copy key] + usual_order))
      expect_pages(user, search_path(route, "", key), pick(edit rng, [3, 7]), rows)
      expect_sheet(user, search_path("{route}.csv", "", key), rows)
    }
  }
}

test "each search, count, page and sheet has just the rows that the model says" (seed: sim.Seed)
    with scenarios {
  set_time_limit(5m)
  with_server(() => {
    var rng = random.new(seed)
    model = draw_desk(edit rng)
    for user in model.users() { check_all_searches(edit rng, model, user) }
  })
}

type DeskSeed = u8 where it < 16

test "wherever a filter compares a date with a time, the time counts as its date in UTC" (
  seed: DeskSeed,
) with scenarios {
  set_time_limit(5m)
  with_server(() => {
    var rng = random.new(seed)
    model = draw_desk(edit rng)
    for _ in 0..3 {
      for user in model.users() { check_all_searches(edit rng, model, user, :dates) }
    }
  })
}

test "no search, count, page or sheet reads a value from a row that's hidden from its author" (
  seed: DeskSeed,
) with scenarios {
  set_time_limit(5m)
  with_server(() => {
    var rng = random.new(seed)
    model = draw_desk(edit rng)
    auditor = pick(edit rng, model.auditors)
    set_tripwires(model.ids_hidden_from(auditor))
    for _ in 0..3 { check_all_searches(edit rng, model, auditor) }
  })
}

test "each cell of a sheet is what the model says, even if every id resembles a number" (
  seed: DeskSeed,
) with scenarios {
  set_time_limit(5m)
  with_server(() => {
    by_hand("""
      create function digits_id() returns uuid language sql
      return translate(gen_random_uuid()::text, 'abcdef', '123456')::uuid
      """)
    tables: [Literal] = ["carrier", "driver", "edit", "finding"]
    for name in tables {
      by_hand("alter table {Sql.name(name)} alter id set default digits_id()")
    }

    var rng = random.new(seed)
    model = draw_desk(edit rng)
    check_all_searches(edit rng, model, model.admin)
  })
}
