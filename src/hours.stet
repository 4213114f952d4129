// The limits on a driver's hours, and the minutes of a day that break them. Each day is judged
// alone, as if the driver were fully rested at midnight.
import json { Json }
import ./timeline { Minute, Timeline, minutes_per_day }

// Breaches that start together are listed in this order.
pub type Limit = eleven_hour | fourteen_hour | rest_break
pub Limit is Json

// All of these are in minutes.
const rest_between_shifts = 600
const max_driving_per_shift = 660
const max_shift_length = 840
const min_break = 30
const max_driving_between_breaks = 480

// An unbroken stretch that breaks a limit, from `start` up to, but not including, `end`.
pub data Breach is Json { start: Minute, end: Minute, limit: Limit } where start < end

// The minutes that break each limit. `any` counts a minute once, however many it breaks.
pub data BreachTotals is Json { eleven_hour: Int, fourteen_hour: Int, rest_break: Int, any: Int }

// Which limits one minute breaks.
data Broken { eleven_hour: Bool, fourteen_hour: Bool, rest_break: Bool }

fn Broken.has(self, limit: Limit) -> Bool {
  match limit {
    :eleven_hour => @eleven_hour
    :fourteen_hour => @fourteen_hour
    :rest_break => @rest_break
  }
}

fn judge_minutes(day: Timeline) -> List<Broken> {
  var judged = List<Broken>()
  var rested = rest_between_shifts, shift_start = 0, driven_in_shift = 0
  var paused = 0, driven_since_break = 0
  for minute, status in day.minutes {
    is_rest = status is :off_duty | :sleeper
    if not is_rest and rested >= rest_between_shifts {
      shift_start = minute
      driven_in_shift = 0
    }

    if paused >= min_break { driven_since_break = 0 }

    is_driving = status == :driving
    judged.push(Broken {
      eleven_hour: is_driving and driven_in_shift >= max_driving_per_shift,
      fourteen_hour: is_driving and minute - shift_start >= max_shift_length,
      rest_break: is_driving and driven_since_break >= max_driving_between_breaks,
    })

    rested = if is_rest { rested + 1 } else { 0 }
    paused = if is_driving { 0 } else { paused + 1 }
    if is_driving {
      driven_in_shift += 1
      driven_since_break += 1
    }
  }

  judged
}

pub fn breaches(day: Timeline) -> List<Breach> {
  judged = judge_minutes(day)
  var found = List<Breach>()
  for start in 0..minutes_per_day {
    for limit in Limit.all {
      if judged[start].has(limit) and (start == 0 or not judged[start - 1].has(limit)) {
        found.push(Breach { start, end: end_of_breach(judged, limit, start), limit })
      }
    }
  }

  found
}

// Returns the first minute after `start` that keeps the limit, or else the end of the day.
fn end_of_breach(judged: [Broken], limit: Limit, start: Minute) -> Minute {
  require start < judged.size == minutes_per_day

  var end = start + 1
  while end < minutes_per_day and judged[end].has(limit) { end += 1 }

  end
}

pub fn breach_totals(day: Timeline) -> BreachTotals {
  judged = judge_minutes(day)
  BreachTotals {
    eleven_hour: judged.count(each => each.eleven_hour),
    fourteen_hour: judged.count(each => each.fourteen_hour),
    rest_break: judged.count(each => each.rest_break),
    any: judged.count(each => each.eleven_hour or each.fourteen_hour or each.rest_break),
  }
}
