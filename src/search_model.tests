// Drawn filters, orders and page sizes, on the desks that model.tests draws.
import csv
import json
import random { Rng }
import sim
import sql
import server/scenarios
import ./database { by_hand }
import ./main { with_server }
import ./model { Day, Model, User, change_names, draw_desk, moment, pick }
import ./search { with_search }
import ./tripwires { set_tripwires }

// A result's fields, each as it's written in a reply.
type Row = Map<Text, Text>

// A row, whether or not it's hidden from the user who's searching.
data Stored { row: Row, is_seen: Bool }

fn edit_fields(model: Model, day: Day, at: Int) -> Row {
  sent = day.edits[at].sent
  carrier = model.carriers.first_where(each => each.id == day.driver.carrier_id)
    else panic("a driver has a carrier")
  var row: Row = Map.of_pairs([
    ("carrier_id", carrier.id),
    ("carrier", carrier.name),
    ("driver_id", day.driver.id),
    ("driver", day.driver.name),
    ("day", day.date),
    ("editor", sent.editor),
    ("edited_at", sent.edited_at),
    ("reason", sent.reason),
    ("start", "{sent.start}"),
    ("end", "{sent.end}"),
    ("status", sent.status),
    ("size", "{day.size_of(at)}"),
  ])
  for i, change in day.changes_of(at) { row[change_names[i]] = "{change}" }

  row
}

fn edit_rows(model: Model, user: User) -> List<Stored> {
  var rows = List<Stored>()
  for day in model.days {
    for at, each in day.edits {
      var row = edit_fields(model, day, at)
      row["id"] = each.id
      row["findings"] = "{each.findings.size}"
      rows.push(Stored { row, is_seen: model.sees_day(user, day) })
    }
  }

  rows
}

fn finding_rows(model: Model, user: User) -> List<Stored> {
  var rows = List<Stored>()
  for day in model.days {
    for at, about in day.edits {
      for finding in about.findings {
        var row = edit_fields(model, day, at)
        row["id"] = finding.id
        row["edit_id"] = about.id
        row["verdict"] = finding.verdict
        row["note"] = finding.note
        row["auditor"] = finding.auditor
        row["recorded_at"] = finding.recorded_at
        rows.push(Stored { row, is_seen: model.sees_day(user, day) })
      }
    }
  }

  rows
}

// ## Fields

type Kind = number | time | date | id | text

table kind_of(field: Str) -> Kind {
  "start" or "end" or "size" or "findings" => :number
  "driving_change" or "on_duty_change" or "breach_change" => :number
  "eleven_hour_change" or "fourteen_hour_change" or "rest_break_change" => :number
  "edited_at" or "recorded_at"             => :time
  "day"                                    => :date
  "id" or "carrier_id" or "driver_id" or "edit_id" => :id
  else                                     => :text
}

fn value_of(row: Row, field: Str) -> Text { row.get(field) else panic("the row has that field") }

// Values compare and sort as their keys do.
fn key_of(row: Row, field: Str) -> (Int, Text) {
  value = value_of(row, field)
  match kind_of(field) {
    :number => (value.to_int() else panic("it's a number"), "")
    :time => (moment(value).micros(), "")
    :date | :id | :text => (0, value)
  }
}

fn quoted(text: Str) -> Text { "\"{text.replace("\\", "\\\\").replace("\"", "\\\"")}\"" }

fn literal(row: Row, field: Str) -> Text {
  value = value_of(row, field)
  if kind_of(field) is :id | :text { quoted(value) } else { value }
}

// ## Drawn searches

// A filter, and whether each row passes it.
data Filter { text: Text, passes: List<Bool> }

// Values come from hidden rows too, as if the user had guessed them.
fn draw_comparison(edit rng: Rng, rows: [Row]) -> Filter {
  (sample, other) = (pick(edit rng, rows), pick(edit rng, rows))
  field = pick(edit rng, sample.keys())
  if kind_of(field) == :text and rng.chance(0.5) {
    part = pick(edit rng, ["FORGOT", "d", "_", "%", "\\", "'", "café", "o"])
    is_prefix = rng.chance(0.5)
    return Filter {
      text: "{field} {if is_prefix { "starts_with" } else { "contains" }} {quoted(part)}",
      passes: rows.map(row => {
        value = value_of(row, field).lower_ascii()
        if is_prefix {
          value.starts_with(part.lower_ascii())
        } else {
          value.contains(part.lower_ascii())
        }
      }),
    }
  }

  operator = pick(edit rng, ["=", "!=", "<", "<=", ">", ">=", "in"])
  operand = if operator == "in" {
    "({literal(sample, field)}, {literal(other, field)})"
  } else {
    literal(sample, field)
  }

  Filter {
    text: "{field} {operator} {operand}",
    passes: rows.map(row => {
      (found, wanted) = (key_of(row, field), key_of(sample, field))
      match operator {
        "=" => found == wanted
        "!=" => found != wanted
        "<" => found < wanted
        "<=" => found <= wanted
        ">" => found > wanted
        ">=" => found >= wanted
        else => found == wanted or found == key_of(other, field)
      }
    }),
  }
}

fn draw_filter(edit rng: Rng, rows: [Row], depth: Int) -> Filter {
  if depth == 0 { return draw_comparison(edit rng, rows) }
  (a, b) = (draw_filter(edit rng, rows, depth - 1), draw_filter(edit rng, rows, rng.below(depth)))
  match rng.below(3) {
    0 => Filter { text: "not ({a.text})", passes: a.passes.map(passes => not passes) }
    1 => Filter {
      text: "({a.text}) and ({b.text})",
      passes: List.filled_by(rows.size, i => a.passes[i] and b.passes[i]),
    }
    else => Filter {
      text: "({a.text}) or ({b.text})",
      passes: List.filled_by(rows.size, i => a.passes[i] or b.passes[i]),
    }
  }
}

// Each key is a field, with a minus sign if it's descending.
fn comes_before(a: Row, b: Row, order: [Text]) -> Bool {
  for key in order {
    field = key.trim_prefix("-")
    (first, second) = (key_of(a, field), key_of(b, field))
    if first != second {
      return if key == field { first < second } else { first > second }
    }
  }

  false
}

// ## Replies

// Only the last page may be short, and each has to give the same total.
fn expect_pages(user: User, path: Str, limit: Int, expected: [Row]) {
  var after = "", start = 0
  loop {
    page = json.parse(user.client.get("{path}&limit={limit}&after={after}").body)
    end = min(start + limit, expected.size)
    expect page.at("total").int() == expected.size
    expect page.at("items").list(f: item => row_of(item)) == expected[start..end]
    next = page.at("next").opt_text()
    expect (next is none) == (end == expected.size)
    after = next else return
    start = end
  }
}

fn row_of(item: json.Node) -> Row {
  var row = Row()
  for field in item.entries() {
    row[field.name] = field.value.as_text() else field.value.json()
  }

  row
}

fn expect_sheet(user: User, path: Str, expected: [Row]) {
  lines = csv.rows(user.client.get(path).body.trim_prefix("\u{feff}"), ',')
  expect lines.size == expected.size + 1
  for i, row in expected {
    expect lines[0].sorted() == row.keys().sorted()
    expect lines[0].last_items(6).join(",") == change_names.join(",")
    expect lines[i + 1] == lines[0].map(field => {
      value = value_of(row, field)
      if value.starts_with("=") { "'{value}" } else { value }
    })
  }
}

fn check_searches(edit rng: Rng, user: User, route: Str, stored: [Stored], usual_order: [Text]) {
  rows = stored.map(each => copy each.row)

  // The first search has no filter or sort.
  for round in 0..if rows.is_empty() { 1 } else { 5 } {
    var filter = Filter { text: "", passes: List.filled(rows.size, true) }, sort = List<Text>()
    if round > 0 {
      filter = draw_filter(edit rng, rows, rng.below(3))
      sort = List.filled_by(
        rng.below(4),
        _ => "{pick(edit rng, ["", "-"])}{pick(edit rng, rows[0].keys())}",
      )
    }

    var expected = List<Row>()
    for i, each in stored {
      if each.is_seen and filter.passes[i] { expected.push(each.row) }
    }

    expected.sort_with((a, b) => comes_before(a, b, sort + usual_order))
    limit = pick(edit rng, [1, 2, 3, 7, 100])
    expect_pages(user, with_search(route, filter.text, sort.join(",")), limit, expected)
    expect_sheet(user, with_search("{route}.csv", filter.text, sort.join(",")), expected)
  }
}

fn check_all_searches(edit rng: Rng, model: Model, user: User) {
  by_edit: List<Text> = ["day", "driver", "driver_id", "edited_at"]
  by_finding = by_edit + ["edit_id", "recorded_at"]
  check_searches(edit rng, user, "/edits", edit_rows(model, user), by_edit + ["id"])
  check_searches(edit rng, user, "/findings", finding_rows(model, user), by_finding + ["id"])
}

test "each search, count, page and sheet has just the rows that the model says" (seed: sim.Seed)
    with scenarios {
  set_time_limit(5m)
  with_server(() => {
    var rng = random.new(seed)
    model = draw_desk(edit rng)
    for user in model.users() { check_all_searches(edit rng, model, user) }
  })
}

type DeskSeed = u8 where it < 16

test "no search, count, page or sheet reads a value from a row that's hidden from its author" (
  seed: DeskSeed,
) with scenarios {
  set_time_limit(5m)
  with_server(() => {
    var rng = random.new(seed)
    model = draw_desk(edit rng)
    auditor = pick(edit rng, model.auditors)
    set_tripwires(model.ids_hidden_from(auditor))
    for _ in 0..3 { check_all_searches(edit rng, model, auditor) }
  })
}

test "each cell of a sheet is what the model says, even if every id resembles a number" (
  seed: DeskSeed,
) with scenarios {
  set_time_limit(5m)
  with_server(() => {
    by_hand("""
      create function digits_id() returns uuid language sql
      return translate(gen_random_uuid()::text, 'abcdef', '123456')::uuid
      """)
    tables: [Literal] = ["carrier", "driver", "edit", "finding"]
    for name in tables {
      by_hand("alter table {Sql.name(name)} alter id set default digits_id()")
    }

    var rng = random.new(seed)
    model = draw_desk(edit rng)
    check_all_searches(edit rng, model, model.admin)
  })
}
