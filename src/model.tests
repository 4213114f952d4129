// A plain model of the desk, written from SPEC.md, NOTES.md and README.md's hours limits. It shares
// no code with the server. Drawn steps are taken in both, and then everyone has to be sent what the
// model says.
import format
import json { Json }
import random { Rng }
import sim
import uuid
import server/scenarios { Reply, TestClient, wait }
import ./helpers/draws { pick }
import ./helpers/replies { added, all_pages, moment }
import ./helpers/requests {
  SentEdit, SentSegment, joined, logged_in, new_carrier, new_driver, send_assignment, send_day,
  send_edit, send_finding,
}
import ./helpers/scenes { with_server }

// There are few of each, so that periods overlap, and rows tie.
const dates: [Str] = ["2026-12-31", "2027-01-01", "2027-01-02", "2027-01-03", "9999-12-31"]
const statuses: [Str] = ["off_duty", "sleeper", "driving", "on_duty"]
const boundaries: [Int] = [0, 1, 60, 600, 601, 720, 1439, 1440]
const editors: [Str] = ["Dispatch", "dispatch", "O'Neil"]

const remarks: [Str] = [
  "Forgot to log off",
  "forgot",
  "=1+1",
  "100% \"sure\",\nin a café",
  "a_b\\c",
]

const verdicts: [Str] = ["honest_correction", "improper", "inconclusive"]

const times: [Str] = [
  "1969-12-31T23:59:59.000Z",
  "2027-01-01T23:59:59.999999Z",
  "2027-01-02T00:00:00.000Z",
  "2027-02-01T09:00:00.000Z",
  "2027-02-01T09:00:00.000001Z",
  "9999-12-31T23:59:59.000Z",
]

pub data User { id: Text, name: Text, client: TestClient, is_supervisor: Bool = false }
pub data Carrier is Json { id: Text, name: Text }
pub data Driver is Json { id: Text, carrier_id: Text, name: Text }

pub data Assignment is Json {
  id: Text,
  auditor_id: Text,
  carrier_id: Text,
  first_day: Text,
  last_day: Text,
}

pub data Finding { id: Text, verdict: Text, note: Text, auditor: Text, recorded_at: Text }
pub data Edit { id: Text, sent: SentEdit, findings: List<Finding> = [] }

// `original` has a status for each minute, and `edits` are in the order that they were made.
pub data Day { id: Text, driver: Driver, date: Text, original: List<Text>, edits: List<Edit> = [] }

pub data Model {
  admin: User,
  auditors: List<User>,
  carriers: List<Carrier>,
  drivers: List<Driver>,
  assignments: List<Assignment> = [],
  days: List<Day> = [],
}

// ## Rules

pub fn Model.users(self) -> List<User> { [@admin] + @auditors }

fn Model.assignments_of(self, user: User) -> List<Assignment> {
  @assignments.filter(each => user.is_supervisor or each.auditor_id == user.id)
}

fn Model.sees_carrier(self, user: User, carrier_id: Str) -> Bool {
  user.is_supervisor or @assignments_of(user).any(each => each.carrier_id == carrier_id)
}

pub fn Model.sees_day(self, user: User, day: Day) -> Bool {
  user.is_supervisor or @assignments_of(user).any(each => {
    each.carrier_id == day.driver.carrier_id and each.first_day <= day.date <= each.last_day
  })
}

pub fn Model.ids_hidden_from(self, user: User) -> List<Text> {
  edits = @days.filter(day => not @sees_day(user, day)).flat_map(day => copy day.edits)
  @carriers.filter(each => not @sees_carrier(user, each.id)).map(each => copy each.id)
    + @drivers.filter(each => not @sees_carrier(user, each.carrier_id)).map(each => copy each.id)
    + edits.map(each => copy each.id)
    + edits.flat_map(each => each.findings.map(finding => copy finding.id))
}

fn Day.path(self) -> Text { "/drivers/{@driver.id}/days/{@date}" }

fn Day.after(self, count: Int) -> List<Text> {
  var minutes = copy @original
  for each in @edits[..count] {
    for minute in each.sent.start..each.sent.end { minutes[minute] = each.sent.status }
  }

  minutes
}

pub fn Day.size_of(self, at: Int) -> Int {
  (before, after) = (@after(at), @after(at + 1))
  List.filled_by(1440, minute => before[minute] != after[minute]).count(differs => differs)
}

const limits: [Str] = ["eleven_hour", "fourteen_hour", "rest_break"]

// Returns whether each minute breaks the limit, in one day or in two that are joined.
fn breaking(minutes: [Text], limit: Str) -> List<Bool> {
  is_rest = minutes.map(status => status == "off_duty" or status == "sleeper")
  is_driving = minutes.map(status => status == "driving")

  // The limit counts from the end of the latest of these, or else from the first minute.
  resets = if limit == "rest_break" {
    runs(at => is_driving[at], minutes.size)
      .filter(((start, end)) => not is_driving[start] and end - start >= 30)
  } else {
    runs(at => is_rest[at], minutes.size)
      .filter(((start, end)) => is_rest[start] and (start == 0 or end - start >= 600))
  }

  drives = runs(at => is_driving[at], minutes.size).filter(((start, _)) => is_driving[start])
  List.filled_by(minutes.size, minute => {
    since = resets.last_where(((_, end)) => end <= minute)?.1 else 0
    driven = drives.sum(((start, end)) => max(min(end, minute) - max(start, since), 0))
    is_driving[minute] and match limit {
      "eleven_hour" => driven >= 660
      "fourteen_hour" => minute - since >= 840
      else => driven >= 480
    }
  })
}

// The totals that those are changes in, once the first `count` edits have been made.
fn Day.hours_after(self, count: Int) -> List<Int> {
  version = version_of(@after(count))
  ["driving", "on_duty"].map(status => version.totals.get(status) else panic("it has a total"))
    + version.breach_totals.values()
}

pub fn Day.changes_of(self, at: Int) -> List<Int> {
  (before, after) = (@hours_after(at), @hours_after(at + 1))
  List.filled_by(6, i => after[i] - before[i])
}

fn midnight_of(day: Day) -> Moment { moment("{day.date}T00:00:00Z") }

// ## Drawn steps

pub fn draw_desk(edit rng: Rng) -> Model {
  client = logged_in("admin")

  // Each list of names has one order by bytes, and another in any language.
  auditors = ["ann", "Bo"].map(name => {
    person = joined(client, name)
    User { id: person.id, name, client: person.client }
  })

  carriers = ["Bolt", "acme"].map(name => Carrier { id: new_carrier(client, name), name })
  drivers = [(0, "Dana"), (0, "cruz"), (1, "Dana")].map(((at, name)) => {
    Driver { id: new_driver(client, carriers[at].id, name), carrier_id: carriers[at].id, name }
  })

  admin = User { id: "", name: "admin", client, is_supervisor: true }
  var model = Model { admin, auditors, carriers, drivers }
  for _ in 0..8 { model.load_day(edit rng) }
  for _ in 0..4 { model.assign(edit rng) }
  for _ in 0..12 { model.load_edit(edit rng) }
  for _ in 0..24 {
    match rng.below(8) {
      0 => model.assign(edit rng)
      1 => model.withdraw(edit rng)
      2 | 3 => model.load_edit(edit rng)
      else => model.record_finding(edit rng)
    }
  }

  model
}

fn Model.load_day(edit self, edit rng: Rng) {
  (driver, date) = (pick(edit rng, @drivers), pick(edit rng, dates))
  segments = List.filled_by(boundaries.size - 1, i => {
    SentSegment { start: boundaries[i], end: boundaries[i + 1], status: pick(edit rng, statuses) }
  })

  reply = send_day(@admin.client, driver.id, date, json.encode(segments))
  if @days.any(day => day.driver == driver and day.date == date) {
    expect reply.status() == 409
    return
  }

  original = segments.flat_map(each => List.filled(each.end - each.start, each.status))
  @days.push(Day { id: added(reply), driver, date, original })
}

fn Model.load_edit(edit self, edit rng: Rng) {
  ends = rng.sample(boundaries, 2).sorted()
  sent = SentEdit {
    editor: pick(edit rng, editors),
    edited_at: pick(edit rng, times),
    reason: pick(edit rng, remarks),
    start: ends[0],
    end: ends[1],
    status: pick(edit rng, statuses),
  }

  edit day = @days[rng.below(@days.size)]
  reply = send_edit(@admin.client, day.path(), sent)
  if day.edits.any(each => each.sent == sent) {
    expect reply.status() == 409
    return
  }

  id = added(reply)
  earlier = day.edits.count(each => moment(each.sent.edited_at) <= moment(sent.edited_at))
  day.edits.insert(earlier, Edit { id, sent })
}

fn Model.assign(edit self, edit rng: Rng) {
  (auditor_id, carrier_id) = (pick(edit rng, @auditors).id, pick(edit rng, @carriers).id)
  period = [pick(edit rng, dates), pick(edit rng, dates)].sorted()
  wanted = Assignment { id: "", auditor_id, carrier_id, first_day: period[0], last_day: period[1] }
  reply = send_assignment(@admin.client, auditor_id, carrier_id, period[0], period[1])
  if @assignments.any(each => Assignment { ..each, id: "" } == wanted) {
    expect reply.status() == 409
  } else {
    @assignments.push(Assignment { ..wanted, id: added(reply) })
  }
}

fn Model.withdraw(edit self, edit rng: Rng) {
  withdrawn = rng.choice(@assignments) else return
  expect @admin.client.delete("/assignments/{withdrawn.id}").status() == 204
  @assignments.retain(each => each.id != withdrawn.id)
}

fn Model.record_finding(edit self, edit rng: Rng) {
  (auditor, at) = (pick(edit rng, @auditors), rng.below(@days.size))
  if @days[at].edits.is_empty() { return }
  is_allowed = @sees_day(auditor, @days[at])
  edit about = @days[at].edits[rng.below(@days[at].edits.size)]
  (verdict, note, began) = (pick(edit rng, verdicts), pick(edit rng, remarks), Clock.now())
  reply = send_finding(auditor.client, about.id, verdict, note)
  if not is_allowed { return expect_missing(reply) }

  // Only the server knows the exact time.
  id = added(reply)
  recorded_at = auditor.client.get("/findings?sort=-recorded_at").text_at("items.0.recorded_at")
  expect began <= moment(recorded_at) <= Clock.now()
  about.findings.push(Finding { id, verdict, note, auditor: auditor.name, recorded_at })
  wait(1ms)
}

// ## Replies

data Change is Json { start: Int, end: Int, from: Text, to: Text }
pub data Breach is Json { start: Int, end: Int, limit: Text }

pub data Version is Json {
  segments: List<SentSegment>,
  totals: Map<Text, Int>,
  breaches: List<Breach>,
  breach_totals: Map<Text, Int>,
}

pub data OvernightVersion is Json {
  alone: format.Flat<Version>,
  overnight_breaches: List<Breach>,
  overnight_breach_totals: Map<Text, Int>,
}

data ShownEdit is Json {
  id: Text,
  sent: format.Flat<SentEdit>,
  size: Int,
  driving_change: Int,
  on_duty_change: Int,
  eleven_hour_change: Int,
  fourteen_hour_change: Int,
  rest_break_change: Int,
  breach_change: Int,
}

data ListedDay is Json { id: Text, day: Text }

data Replay is Json {
  driver: Driver,
  day: Text,
  edits: List<ShownEdit>,
  original: Version,
  edited: Version,
  difference: List<Change>,
}

data DayReplay {
  driver: Driver,
  day: Text,
  carried_from: Text?,
  edits: List<ShownEdit>,
  original: OvernightVersion,
  edited: OvernightVersion,
  difference: List<Change>,
}

DayReplay is Json { writes_null = true }

// Returns the start and the end of each run of minutes that has one value.
fn runs<T: Equal + Copy>(value_at: fn(Int) -> T, size: Int = 1440) -> List<(Int, Int)> {
  var found = List<(Int, Int)>(), start = 0
  for end in 1..=size {
    if end == size or value_at(end) != value_at(start) {
      found.push((start, end))
      start = end
    }
  }

  found
}

// Returns the breaches in the last 1440 minutes, and their totals.
fn judge(minutes: [Text]) -> (List<Breach>, Map<Text, Int>) {
  var breaches = List<Breach>(), breach_totals = Map<Text, Int>()
  for limit in limits {
    is_broken = copy breaking(minutes, limit).last_items(1440)
    breach_totals[limit] = is_broken.count(each => each)
    for (start, end) in runs(at => is_broken[at]) {
      if is_broken[start] { breaches.push(Breach { start, end, limit }) }
    }
  }

  breach_totals["any"] = List
    .filled_by(1440, at => breaches.any(each => each.start <= at < each.end))
    .count(each => each)
  (breaches.sorted_by(each => each.start), breach_totals)
}

pub fn version_of(minutes: [Text]) -> Version {
  (breaches, breach_totals) = judge(minutes)
  Version {
    segments: runs(at => copy minutes[at])
      .map(((start, end)) => SentSegment { start, end, status: minutes[start] }),
    totals: Map.of(statuses, status => (Text(status), minutes.count(each => each == status))),
    breaches,
    breach_totals,
  }
}

// `day_before` is empty if nothing is carried in.
pub fn overnight_version_of(day_before: [Text], minutes: [Text]) -> OvernightVersion {
  (overnight_breaches, overnight_breach_totals) = judge(day_before + minutes)
  OvernightVersion {
    alone: format.Flat(version_of(minutes)),
    overnight_breaches,
    overnight_breach_totals,
  }
}

fn Day.shown_edit(self, at: Int) -> ShownEdit {
  changes = @changes_of(at)
  ShownEdit {
    id: @edits[at].id,
    sent: format.Flat(@edits[at].sent),
    size: @size_of(at),
    driving_change: changes[0],
    on_duty_change: changes[1],
    eleven_hour_change: changes[2],
    fourteen_hour_change: changes[3],
    rest_break_change: changes[4],
    breach_change: changes[5],
  }
}

fn Day.replay(self, from: Int, until: Int) -> Replay {
  (before, after) = (@after(from), @after(until))
  Replay {
    driver: @driver,
    day: @date,
    edits: List.filled_by(until - from, i => @shown_edit(from + i)),
    original: version_of(before),
    edited: version_of(after),
    difference: runs(at => (copy before[at], copy after[at]))
      .map(((start, end)) => Change { start, end, from: before[start], to: after[start] })
      .filter(change => change.from != change.to),
  }
}

fn Model.day_replay(self, user: User, day: Day) -> DayReplay {
  before = @days.first_where(each => {
    each.driver == day.driver
      and midnight_of(each) + 24h == midnight_of(day)
      and @sees_day(user, each)
  })

  alone = day.replay(0, day.edits.size)
  DayReplay {
    driver: day.driver,
    day: day.date,
    carried_from: before?.date,
    edits: alone.edits,
    original: overnight_version_of(before?.after(0) else [], day.original),
    edited: overnight_version_of(
      before.map(each => each.after(each.edits.size)) else [],
      day.after(day.edits.size),
    ),
    difference: alone.difference,
  }
}

// What's hidden gets the same reply as what doesn't exist.
fn expect_missing(reply: Reply) {
  expect reply.status() == 404 and reply.body == `{"error":"it wasn't found"}`
}

// Follows every page of a list, and returns each item's JSON.
fn listed(user: User, path: Str) -> List<Text> {
  all_pages(user.client, path, limit: 2)
    .flat_map(page => json.parse(page.body).at("items").list(f: item => item.json()))
}

pub fn Model.check_lists(self, user: User) {
  expect listed(user, "/assignments")
    == @assignments_of(user)
      .sorted_by(each => (each.first_day[..], each.last_day[..], each.id[..]))
      .map(each => json.encode(each))
  expect listed(user, "/carriers")
    == @carriers.filter(each => @sees_carrier(user, each.id)).map(each => json.encode(each))
  expect listed(user, "/drivers")
    == @drivers
      .filter(each => @sees_carrier(user, each.carrier_id))
      .sorted_by(each => (each.name[..], each.id[..]))
      .map(each => json.encode(each))

  for driver in @drivers {
    path = "/drivers/{driver.id}/days"
    if not @sees_carrier(user, driver.carrier_id) {
      expect_missing(user.client.get(path))
      continue
    }

    expect listed(user, path)
      == @days
        .filter(day => day.driver == driver and @sees_day(user, day))
        .sorted_by(day => day.date[..])
        .map(day => json.encode(ListedDay { id: day.id, day: day.date }))
  }
}

fn Model.check_replay(self, user: User, path: Str, day: Day, expected: fn() -> Text) {
  reply = user.client.get(path)
  if not @sees_day(user, day) { return expect_missing(reply) }
  expect reply.body == expected()
}

test "everyone lists and opens just what the model says" (seed: sim.Seed) with scenarios {
  set_time_limit(5m)
  with_server(() => {
    var rng = random.new(seed)
    model = draw_desk(edit rng)
    for user in model.users() {
      expect_missing(user.client.get("/edits/{uuid.nil}"))
      model.check_lists(user)
      for day in model.days {
        model.check_replay(user, day.path(), day, () => json.encode(model.day_replay(user, day)))
        for at, each in day.edits {
          model.check_replay(
            user,
            "/edits/{each.id}",
            day,
            () => json.encode(day.replay(at, at + 1)),
          )
        }
      }
    }
  })
}
