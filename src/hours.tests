import ./timeline { Segment, Status }

// A minute that isn't mentioned is off duty.
fn day_with(stretches: [(Status, Minute, Minute)]) -> Timeline {
  timeline.all_day(:off_duty)
    .replay(stretches.map(((status, start, end)) => Segment { start, end, status }))
}

fn breaches_in(stretches: [(Status, Minute, Minute)]) -> List<(Limit, Int, Int)> {
  breaches(day_with(stretches)).map(each => (each.limit, Int(each.start), Int(each.end)))
}

test "a day without driving breaks nothing" {
  day = timeline.all_day(each(:off_duty, :sleeper, :on_duty))
  expect breaches(day).is_empty()
  expect breach_totals(day)
    == BreachTotals { eleven_hour: 0, fourteen_hour: 0, rest_break: 0, any: 0 }
}

test "driving all day breaks each limit until midnight, and a minute counts once in `any`" {
  expect breaches_in([(:driving, 0, 1440)])
    == [(:rest_break, 480, 1440), (:eleven_hour, 660, 1440), (:fourteen_hour, 840, 1440)]
  expect breach_totals(timeline.all_day(:driving))
    == BreachTotals { eleven_hour: 780, fourteen_hour: 600, rest_break: 960, any: 960 }
}

test "each limit allows its last minute, and not the next" {
  expect breaches_in([(:driving, 100, 580)]).is_empty()
  expect breaches_in([(:driving, 100, 581)]) == [(:rest_break, 580, 581)]
  expect breaches_in([(:driving, 0, 400), (:driving, 430, 690)]).is_empty()
  expect breaches_in([(:driving, 0, 400), (:driving, 430, 691)]) == [(:eleven_hour, 690, 691)]
  expect breaches_in([(:on_duty, 5, 600), (:driving, 800, 845)]).is_empty()
  expect breaches_in([(:on_duty, 5, 600), (:driving, 800, 846)]) == [(:fourteen_hour, 845, 846)]
}

test "a break is 30 minutes in a row, in any mix of the other statuses" {
  expect breaches_in([
    (:driving, 0, 600),
    (:on_duty, 300, 310),
    (:sleeper, 310, 320),
    (:off_duty, 320, 330),
  ]).is_empty()
  expect breaches_in([(:driving, 0, 600), (:on_duty, 100, 129), (:sleeper, 130, 159)])
    == [(:rest_break, 538, 600)]
}

test "a new shift needs 600 minutes of unbroken rest, in any mix" {
  expect breaches_in([(:driving, 0, 400), (:sleeper, 700, 1000), (:driving, 1000, 1400)]).is_empty()
  expect breaches_in([(:driving, 0, 400), (:driving, 999, 1400)])
    == [(:fourteen_hour, 999, 1400), (:eleven_hour, 1259, 1400)]
  expect breaches_in([(:driving, 0, 10), (:on_duty, 500, 501), (:driving, 1000, 1010)])
    == [(:fourteen_hour, 1000, 1010)]
}

test "a pause splits a breach, and those that start together are in the order of the limits" {
  expect breaches_in([(:driving, 0, 830), (:driving, 850, 860)]) == [
    (:rest_break, 480, 830),
    (:eleven_hour, 660, 830),
    (:eleven_hour, 850, 860),
    (:fourteen_hour, 850, 860),
    (:rest_break, 850, 860),
  ]
}
