// A version of a day, with the breaches that it has once the day before is carried in.
import format { Flat }
import json { Json }
import ./comparison { Version }
import ./hours { Breach, BreachTotals, Run }
import ./timeline { Timeline }

pub data OvernightVersion is Json {
  alone: Flat<Version>,
  overnight_breaches: List<Breach>,
  overnight_breach_totals: BreachTotals,
}

pub spec fn carries_in(version: OvernightVersion, day_before: Timeline?, day: Timeline) -> Bool {
  hours.lists_breaches(version.overnight_breaches, Run.of(day, day_before))
    and hours.counts_breaches(version.overnight_breach_totals, Run.of(day, day_before))
}

pub spec fn hides_nothing(version: OvernightVersion) -> Bool {
  hours.includes(version.overnight_breaches, version.alone.value.breaches)
}

pub fn carry_in(day_before: Timeline?, day: Timeline, take alone: Version) -> OvernightVersion {
  proved require alone.judges_alone(day)
  claim result.alone.value == alone
  claim carries_in(result, day_before, day)
  claim hides_nothing(result) by { hours.carrying_in_hides_nothing(day, day_before) }
  claim if day_before is none {
    result.overnight_breaches == alone.breaches
      and result.overnight_breach_totals == alone.breach_totals
  }

  run = Run.of(day, carried_in: day_before)
  OvernightVersion {
    alone: Flat(alone),
    overnight_breaches: hours.breaches(run),
    overnight_breach_totals: hours.breach_totals(run),
  }
}
