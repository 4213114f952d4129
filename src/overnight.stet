// A version of a day, with the breaches that it has once the day before is carried in.
import format { Flat }
import json { Json }
import ./comparison
import ./hours { Breach, BreachTotals, Run }
import ./timeline { Timeline }

pub data Version is Json {
  alone: Flat<comparison.Version>,
  overnight_breaches: List<Breach>,
  overnight_breach_totals: BreachTotals,
}

// `alone` is the version of `day` by itself.
pub fn carry_in(day_before: Timeline?, day: Timeline, take alone: comparison.Version) -> Version {
  run = Run.of(day, carried_in: day_before)
  Version {
    alone: Flat(alone),
    overnight_breaches: hours.breaches(run),
    overnight_breach_totals: hours.breach_totals(run),
  }
}
