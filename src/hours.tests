import ./helpers/timelines { all_day }
import ./timeline { Segment, Status }

// A minute that isn't mentioned is off duty.
fn day_with(stretches: [(Status, Minute, Minute)]) -> Timeline {
  all_day(:off_duty).replay(stretches.map(((status, start, end)) => Segment { start, end, status }))
}

fn listed(run: Run) -> List<(Limit, Int, Int)> {
  breaches(run).map(each => (each.limit, Int(each.start), Int(each.end)))
}

fn breaches_in(stretches: [(Status, Minute, Minute)]) -> List<(Limit, Int, Int)> {
  listed(Run.of(day_with(stretches)))
}

fn breaches_after(
  day_before: [(Status, Minute, Minute)],
  day: [(Status, Minute, Minute)],
) -> List<(Limit, Int, Int)> {
  listed(Run.of(day_with(day), carried_in: day_with(day_before)))
}

test "a day without driving breaks nothing" {
  day = Run.of(all_day(each(:off_duty, :sleeper, :on_duty)))
  expect breaches(day).is_empty()
  expect breach_totals(day)
    == BreachTotals { eleven_hour: 0, fourteen_hour: 0, rest_break: 0, any: 0 }
}

test "driving all day breaks each limit until midnight, and a minute counts once in `any`" {
  expect breaches_in([(:driving, 0, 1440)])
    == [(:rest_break, 480, 1440), (:eleven_hour, 660, 1440), (:fourteen_hour, 840, 1440)]
  expect breach_totals(Run.of(all_day(:driving)))
    == BreachTotals { eleven_hour: 780, fourteen_hour: 600, rest_break: 960, any: 960 }
}

test "each limit allows its last minute, and not the next" {
  expect breaches_in([(:driving, 100, 580)]).is_empty()
  expect breaches_in([(:driving, 100, 581)]) == [(:rest_break, 580, 581)]
  expect breaches_in([(:driving, 0, 400), (:driving, 430, 690)]).is_empty()
  expect breaches_in([(:driving, 0, 400), (:driving, 430, 691)]) == [(:eleven_hour, 690, 691)]
  expect breaches_in([(:on_duty, 5, 600), (:driving, 800, 845)]).is_empty()
  expect breaches_in([(:on_duty, 5, 600), (:driving, 800, 846)]) == [(:fourteen_hour, 845, 846)]
}

test "a break is 30 minutes in a row, in any mix of the other statuses" {
  expect breaches_in([
    (:driving, 0, 600),
    (:on_duty, 300, 310),
    (:sleeper, 310, 320),
    (:off_duty, 320, 330),
  ]).is_empty()
  expect breaches_in([(:driving, 0, 600), (:on_duty, 100, 129), (:sleeper, 130, 159)])
    == [(:rest_break, 538, 600)]
}

test "a new shift needs 600 minutes of unbroken rest, in any mix" {
  expect breaches_in([(:driving, 0, 400), (:sleeper, 700, 1000), (:driving, 1000, 1400)]).is_empty()
  expect breaches_in([(:driving, 0, 400), (:driving, 999, 1400)])
    == [(:fourteen_hour, 999, 1400), (:eleven_hour, 1259, 1400)]
  expect breaches_in([(:driving, 0, 10), (:on_duty, 500, 501), (:driving, 1000, 1010)])
    == [(:fourteen_hour, 1000, 1010)]
}

test "a pause splits a breach, and those that start together are in the order of the limits" {
  expect breaches_in([(:driving, 0, 830), (:driving, 850, 860)]) == [
    (:rest_break, 480, 830),
    (:eleven_hour, 660, 830),
    (:eleven_hour, 850, 860),
    (:fourteen_hour, 850, 860),
    (:rest_break, 850, 860),
  ]
}

test "a breach that's under way at midnight starts at 0, and the day before isn't counted" {
  driving = all_day(:driving)
  expect listed(Run.of(driving, carried_in: driving))
    == [(:eleven_hour, 0, 1440), (:fourteen_hour, 0, 1440), (:rest_break, 0, 1440)]
  expect breach_totals(Run.of(driving, carried_in: driving))
    == BreachTotals { eleven_hour: 1440, fourteen_hour: 1440, rest_break: 1440, any: 1440 }
  expect breaches_after([(:driving, 0, 1440)], []).is_empty()
}

test "a shift carries on through midnight, and each limit allows its last minute" {
  expect breaches_after([(:driving, 1000, 1440)], [(:driving, 0, 41)]) == [(:rest_break, 40, 41)]
  expect breaches_after([(:driving, 1000, 1440)], [(:driving, 30, 251)])
    == [(:eleven_hour, 250, 251)]
  expect breaches_after([(:on_duty, 700, 1440)], [(:driving, 0, 101)])
    == [(:fourteen_hour, 100, 101)]
}

test "a rest and a break carry on through midnight" {
  expect breaches_after([(:on_duty, 600, 1140)], [(:driving, 300, 310)]).is_empty()
  expect breaches_after([(:on_duty, 600, 1141)], [(:driving, 300, 310)])
    == [(:fourteen_hour, 300, 310)]
  expect breaches_after([(:driving, 945, 1425)], [(:driving, 15, 60)]).is_empty()
  expect breaches_after([(:driving, 945, 1425)], [(:driving, 14, 60)]) == [(:rest_break, 14, 60)]
}
