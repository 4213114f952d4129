import random
import sim
import ./helpers/timelines { draw_day, names_in }
import ./model

test "a day's overnight breaches are what the model says, and hide none of its own" (
  seed: sim.Seed,
) {
  var rng = random.new(seed)
  (day_before, day) = (draw_day(edit rng), draw_day(edit rng))
  alone = comparison.compare(day, day).original
  carried = carry_in(day_before, day, alone)
  expect json.encode(carried)
    == json.encode(model.overnight_version_of(names_in(day_before), names_in(day)))
  expect alone.breaches.all(own => carried.overnight_breaches.any(each => {
    each.limit == own.limit and each.start <= own.start and own.end <= each.end
  }))
}
