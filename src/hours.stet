// The limits on a driver's hours, and the minutes of a day that break them. Each day is judged
// alone, as if the driver were fully rested at midnight.
import json { Json }
import ./timeline { Minute, Status, Timeline, minutes_per_day }

// Breaches that start together are listed in this order.
pub type Limit = eleven_hour | fourteen_hour | rest_break
pub Limit is Json

// All of these are in minutes.
const rest_between_shifts = 600
const max_driving_per_shift = 660
const max_shift_length = 840
const min_break = 30
const max_driving_between_breaks = 480

// An unbroken stretch that breaks a limit, from `start` up to, but not including, `end`.
pub data Breach is Json { start: Minute, end: Minute, limit: Limit } where start < end

// The minutes that break each limit. `any` counts a minute once, however many it breaks.
pub data BreachTotals is Json { eleven_hour: Int, fourteen_hour: Int, rest_break: Int, any: Int }

// ## The limits, as the claims have them

spec fn is_resting(status: Status) -> Bool { status == :off_duty or status == :sleeper }

// The time before midnight counts as rest.
spec fn starts_shift(day: Timeline, minute: Minute) -> Bool {
  minute < 1440
    and not is_resting(day.minutes[minute])
    and every earlier in max(minute - 600, 0)..minute { is_resting(day.minutes[earlier]) }
}

spec fn start_of_shift(day: Timeline, minute: Minute) -> Minute {
  claim result <= minute

  if minute == 0 or starts_shift(day, minute) { minute } else { start_of_shift(day, minute - 1) }
}

spec fn follows_break(day: Timeline, minute: Minute) -> Bool {
  minute >= 30 and every earlier in minute - 30..minute { day.minutes[earlier] != :driving }
}

// It's midnight if there has been no break.
spec fn end_of_last_break(day: Timeline, minute: Minute) -> Minute {
  claim result <= minute

  if minute == 0 or follows_break(day, minute) {
    minute
  } else {
    end_of_last_break(day, minute - 1)
  }
}

spec fn driving_between(day: Timeline, start: Minute, end: Minute) -> Int {
  range_list(start, end).count(minute => day.minutes[minute] == :driving)
}

spec fn breaks(day: Timeline, limit: Limit, minute: Int) -> Bool {
  0 <= minute < 1440 and day.minutes[minute] == :driving and match limit {
    :eleven_hour => driving_between(day, start_of_shift(day, minute), minute) >= 660
    :fourteen_hour => minute - start_of_shift(day, minute) >= 840
    :rest_break => driving_between(day, end_of_last_break(day, minute), minute) >= 480
  }
}

// Each of its minutes breaks its limit, and those on either side of it don't.
spec fn is_whole_stretch(breach: Breach, day: Timeline) -> Bool {
  (every minute in breach.start..breach.end { breaks(day, breach.limit, minute) })
    and not breaks(day, breach.limit, breach.start - 1)
    and not breaks(day, breach.limit, breach.end)
}

spec fn is_listed(listed: [Breach], limit: Limit, minute: Int) -> Bool {
  any breach in listed {
    breach.limit == limit and breach.start <= minute < breach.end
  }
}

spec fn is_in_order(listed: [Breach]) -> Bool {
  every i in 1..listed.size {
    listed[i - 1].start < listed[i].start
      or (listed[i - 1].start == listed[i].start
        and Int(listed[i - 1].limit) < Int(listed[i].limit))
  }
}

pub spec fn lists_breaches(listed: [Breach], day: Timeline) -> Bool {
  (every breach in listed { is_whole_stretch(breach, day) })
    and (every minute in 0..1440 {
      every limit: Limit {
        if breaks(day, limit, minute) { is_listed(listed, limit, minute) }
      }
    })
    and is_in_order(listed)
}

pub spec fn counts_breaches(totals: BreachTotals, day: Timeline) -> Bool {
  minutes = range_list(0, 1440)
  totals.eleven_hour == minutes.count(minute => breaks(day, :eleven_hour, minute))
    and totals.fourteen_hour == minutes.count(minute => breaks(day, :fourteen_hour, minute))
    and totals.rest_break == minutes.count(minute => breaks(day, :rest_break, minute))
    and totals.any == minutes.count(minute => {
      breaks(day, :eleven_hour, minute)
        or breaks(day, :fourteen_hour, minute)
        or breaks(day, :rest_break, minute)
    })
}

// ## Finding breaches

// Which limits one minute breaks.
data Broken { eleven_hour: Bool, fourteen_hour: Bool, rest_break: Bool }

fn Broken.has(self, limit: Limit) -> Bool {
  match limit {
    :eleven_hour => @eleven_hour
    :fourteen_hour => @fourteen_hour
    :rest_break => @rest_break
  }
}

spec fn judges(judged: [Broken], day: Timeline) -> Bool {
  every minute, each in judged {
    each.eleven_hour == breaks(day, :eleven_hour, minute)
      and each.fourteen_hour == breaks(day, :fourteen_hour, minute)
      and each.rest_break == breaks(day, :rest_break, minute)
  }
}

fn judge_minutes(day: Timeline) -> List<Broken> {
  claim result.size == 1440 and judges(result, day)

  var judged = List<Broken>()
  var rested = rest_between_shifts, shift_start = 0, driven_in_shift = 0
  var paused = 0, driven_since_break = 0
  for minute, status in day.minutes {
    invariant judged.size == minute and judges(judged, day)
    invariant 0 <= rested <= minute + 600 and 0 <= paused <= minute
    invariant every earlier in max(minute - rested, 0)..minute { is_resting(day.minutes[earlier]) }
    invariant rested == minute + 600
      or (rested < minute and not is_resting(day.minutes[minute - rested - 1]))
    invariant every earlier in minute - paused..minute { day.minutes[earlier] != :driving }
    invariant paused == minute or day.minutes[minute - paused - 1] == :driving
    invariant shift_start == start_of_shift(day, max(minute - 1, 0))
    invariant driven_in_shift == driving_between(day, shift_start, minute)
    invariant driven_since_break
      == driving_between(day, end_of_last_break(day, max(minute - 1, 0)), minute)

    is_rest = status is :off_duty | :sleeper
    if not is_rest and rested >= rest_between_shifts {
      shift_start = minute
      driven_in_shift = 0
    }

    if paused >= min_break { driven_since_break = 0 }

    is_driving = status == :driving
    judged.push(Broken {
      eleven_hour: is_driving and driven_in_shift >= max_driving_per_shift,
      fourteen_hour: is_driving and minute - shift_start >= max_shift_length,
      rest_break: is_driving and driven_since_break >= max_driving_between_breaks,
    })

    rested = if is_rest { rested + 1 } else { 0 }
    paused = if is_driving { 0 } else { paused + 1 }
    if is_driving {
      driven_in_shift += 1
      driven_since_break += 1
    }
  }

  judged
}

pub fn breaches(day: Timeline) -> List<Breach> {
  claim lists_breaches(result, day)

  judged = judge_minutes(day)
  var found = List<Breach>()
  for start in 0..minutes_per_day {
    invariant every breach in found { is_whole_stretch(breach, day) and breach.start < start }
    invariant is_in_order(found)
    invariant every minute in 0..start {
      every limit: Limit {
        if breaks(day, limit, minute) { is_listed(found, limit, minute) }
      }
    }

    for done, limit in Limit.all {
      invariant every breach in found {
        is_whole_stretch(breach, day)
          and (breach.start < start or (breach.start == start and Int(breach.limit) < done))
      }

      invariant is_in_order(found)
      invariant every minute in 0..=start {
        every other: Limit {
          if breaks(day, other, minute) and (minute < start or Int(other) < done) {
            is_listed(found, other, minute)
          }
        }
      }

      if judged[start].has(limit) and (start == 0 or not judged[start - 1].has(limit)) {
        found.push(Breach { start, end: end_of_breach(judged, limit, start), limit })
      }
    }
  }

  found
}

// Returns the first minute after `start` that keeps the limit, or else the end of the day.
fn end_of_breach(judged: [Broken], limit: Limit, start: Minute) -> Minute {
  require start < judged.size == minutes_per_day
  claim start < result
  claim every minute in start + 1..result { judged[minute].has(limit) }
  claim result == minutes_per_day or not judged[result].has(limit)

  var end = start + 1
  while end < minutes_per_day and judged[end].has(limit) { end += 1 }

  end
}

pub fn breach_totals(day: Timeline) -> BreachTotals {
  claim counts_breaches(result, day)

  judged = judge_minutes(day)
  BreachTotals {
    eleven_hour: judged.count(each => each.eleven_hour),
    fourteen_hour: judged.count(each => each.fourteen_hour),
    rest_break: judged.count(each => each.rest_break),
    any: judged.count(each => each.eleven_hour or each.fourteen_hour or each.rest_break),
  }
}

// ## What would wrong a driver or an auditor

// Nobody is accused for a day of at most 8 hours' driving, whose work all fits in 14 hours.
pub proof fn short_day_is_clean(day: Timeline, first: Minute) {
  require driving_between(day, 0, 1440) <= 480
  require every minute in 0..1440 {
    first <= minute < first + 840 or is_resting(day.minutes[minute])
  }

  claim breaches(day).is_empty()

  if breaches(day).first() is some(breach) {
    minute = breach.start
    prove breaks(day, breach.limit, minute)
    shift_begins_with_work(day, minute, minute)
    driving_splits(day, minute, minute + 1, 1440)
    driving_splits(day, 0, start_of_shift(day, minute), minute)
  }
}

// Whatever else the log says, driving on after 11 hours of it, with no 10 hours' rest, is shown.
pub proof fn long_drive_is_shown(day: Timeline, start: Minute, minute: Minute) {
  require start <= minute < 1440
    and day.minutes[start] == :driving
    and day.minutes[minute] == :driving
  require driving_between(day, start, minute) >= 660
  require range_list(start, minute).count(each => is_resting(day.minutes[each])) < 600
  claim is_listed(breaches(day), :eleven_hour, minute)

  shift_goes_on(day, start, minute)
}

proof fn driving_splits(day: Timeline, start: Minute, middle: Minute, end: Minute) {
  require start <= middle <= end
  claim driving_between(day, start, end)
    == driving_between(day, start, middle) + driving_between(day, middle, end)

  if middle < end { driving_splits(day, start, middle, end - 1) }
}

proof fn shift_begins_with_work(day: Timeline, worked: Minute, minute: Minute) {
  require worked <= minute < 1440 and not is_resting(day.minutes[worked])
  claim not is_resting(day.minutes[start_of_shift(day, minute)])

  if minute > 0 and not starts_shift(day, minute) {
    if worked < minute {
      shift_begins_with_work(day, worked, minute - 1)
    } else if day.minutes[..minute].find_last_where(status => not is_resting(status))
        is some(earlier) {
      shift_begins_with_work(day, earlier, minute - 1)
    }
  }
}

proof fn shift_goes_on(day: Timeline, start: Minute, minute: Minute) {
  require start <= minute < 1440 and day.minutes[start] == :driving
  require range_list(start, minute).count(each => is_resting(day.minutes[each])) < 600
  claim start_of_shift(day, minute) <= start

  if start < minute {
    shift_goes_on(day, start, minute - 1)
    if starts_shift(day, minute) { rest_is_counted(day, start, minute - 600, minute) }
  }
}

proof fn rest_is_counted(day: Timeline, start: Minute, from: Minute, until: Minute) {
  require start <= from <= until
  require every minute in from..until { is_resting(day.minutes[minute]) }
  claim range_list(start, until).count(each => is_resting(day.minutes[each])) >= until - from

  if from < until { rest_is_counted(day, start, from, until - 1) }
}
