import random
import sim
import ./helpers/timelines { day_of, draw_day, names_in, segment }
import ./model

test "an edit across two statuses is two changes, and leaves out what it didn't change" {
  original =
    day_of([segment(0, 360, :off_duty), segment(360, 420, :on_duty), segment(420, 1440, :driving)])
  compared = compare(original, original.replay([segment(300, 480, :off_duty)]))
  expect compared.difference == [
    Change { start: 360, end: 420, from: :on_duty, to: :off_duty },
    Change { start: 420, end: 480, from: :driving, to: :off_duty },
  ]
  expect compared.original.totals
    == Totals { off_duty: 360, sleeper: 0, driving: 1020, on_duty: 60 }
  expect compared.edited.totals == Totals { off_duty: 480, sleeper: 0, driving: 960, on_duty: 0 }
}

test "edits that cancel out leave no difference" {
  original = day_of([segment(0, 1440, :sleeper)])
  edited = original.replay([segment(0, 1, :driving), segment(0, 1440, :sleeper)])
  expect compare(original, edited).difference.is_empty()
}

test "a difference leads from the original to the edited day" (
  first: List<Segment>,
  later: List<Segment>,
) {
  original = day_of([segment(0, 1440, :off_duty)]).replay(first)
  edited = original.replay(later)
  compared = compare(original, edited)
  expect day_of(compared.original.segments)
      .replay(compared.difference.map(change => change.as_edit()))
    == day_of(compared.edited.segments)
  expect compared.edited.totals.driving == edited.minutes.count(status => status == :driving)
  expect compared.edited.totals.on_duty == edited.minutes.count(status => status == :on_duty)
}

test "a day's totals and breaches are what the model says" (seed: sim.Seed) {
  var rng = random.new(seed)
  day = draw_day(edit rng)
  expect json.encode(version_of(day)) == json.encode(model.version_of(names_in(day)))
}
