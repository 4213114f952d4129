// The limits on a driver's hours, and the minutes of a day that break them. A day is judged alone,
// or with the day before it carried in.
import json { Json }
import ./timeline { Minute, Status, Timeline, minutes_per_day }

// Breaches that start together are listed in this order.
pub type Limit = eleven_hour | fourteen_hour | rest_break
pub Limit is Json

// All of these are in minutes.
const rest_between_shifts = 600
const max_driving_per_shift = 660
const max_shift_length = 840
const min_break = 30
const max_driving_between_breaks = 480

// An unbroken stretch that breaks a limit, from `start` up to, but not including, `end`.
pub data Breach is Json { start: Minute, end: Minute, limit: Limit } where start < end

// The minutes that break each limit. `any` counts a minute once, however many it breaks.
pub data BreachTotals is Json { eleven_hour: Int, fourteen_hour: Int, rest_break: Int, any: Int }

// The minutes that are judged together, as if the driver were fully rested before the first. They
// end with the day whose breaches are wanted.
pub type Run { minutes: List<Status> } where minutes.size >= minutes_per_day

pub fn Run.of(day: Timeline, carried_in: Timeline? = none) -> Run {
  claim result.minutes[midnight(result)..] == day.minutes
  claim result.minutes[..midnight(result)] == (carried_in?.minutes else [])

  earlier = carried_in else return Run { minutes: day.minutes }
  Run { minutes: earlier.minutes + day.minutes }
}

// ## The limits, as the claims have them
// `at` counts from the start of the run, and `minute` from the midnight that starts its last day.

spec fn midnight(run: Run) -> Size { run.minutes.size - 1440 }

spec fn is_resting(status: Status) -> Bool { status == :off_duty or status == :sleeper }

// The time before the run counts as rest.
spec fn starts_shift(run: Run, at: Size) -> Bool {
  at < run.minutes.size
    and not is_resting(run.minutes[at])
    and every earlier in max(at - 600, 0)..at { is_resting(run.minutes[earlier]) }
}

spec fn start_of_shift(run: Run, at: Size) -> Size {
  claim result <= at

  if at == 0 or starts_shift(run, at) { at } else { start_of_shift(run, at - 1) }
}

spec fn follows_break(run: Run, at: Size) -> Bool {
  30 <= at <= run.minutes.size and every earlier in at - 30..at { run.minutes[earlier] != :driving }
}

// It's the start of the run if there has been no break.
spec fn end_of_last_break(run: Run, at: Size) -> Size {
  claim result <= at

  if at == 0 or follows_break(run, at) { at } else { end_of_last_break(run, at - 1) }
}

spec fn driving_between(run: Run, start: Size, end: Size) -> Int {
  range_list(start, min(end, run.minutes.size)).count(at => run.minutes[at] == :driving)
}

spec fn breaks_at(run: Run, limit: Limit, at: Size) -> Bool {
  at < run.minutes.size and run.minutes[at] == :driving and match limit {
    :eleven_hour => driving_between(run, start_of_shift(run, at), at) >= 660
    :fourteen_hour => at - start_of_shift(run, at) >= 840
    :rest_break => driving_between(run, end_of_last_break(run, at), at) >= 480
  }
}

// Only the last day's minutes count.
spec fn breaks(run: Run, limit: Limit, minute: Int) -> Bool {
  0 <= minute < 1440 and breaks_at(run, limit, midnight(run) + minute)
}

// Each of its minutes breaks its limit, and those on either side of it don't.
spec fn is_whole_stretch(breach: Breach, run: Run) -> Bool {
  (every minute in breach.start..breach.end { breaks(run, breach.limit, minute) })
    and not breaks(run, breach.limit, breach.start - 1)
    and not breaks(run, breach.limit, breach.end)
}

spec fn is_listed(listed: [Breach], limit: Limit, minute: Int) -> Bool {
  any breach in listed {
    breach.limit == limit and breach.start <= minute < breach.end
  }
}

spec fn is_in_order(listed: [Breach]) -> Bool {
  every i in 1..listed.size {
    listed[i - 1].start < listed[i].start
      or (listed[i - 1].start == listed[i].start
        and Int(listed[i - 1].limit) < Int(listed[i].limit))
  }
}

pub spec fn lists_breaches(listed: [Breach], run: Run) -> Bool {
  (every breach in listed { is_whole_stretch(breach, run) })
    and (every minute in 0..1440 {
      every limit: Limit {
        if breaks(run, limit, minute) { is_listed(listed, limit, minute) }
      }
    })
    and is_in_order(listed)
}

// Each minute in `own` is in `listed` too, under the same limit.
pub spec fn includes(listed: [Breach], own: [Breach]) -> Bool {
  every breach in own {
    every minute in breach.start..breach.end { is_listed(listed, breach.limit, minute) }
  }
}

pub spec fn counts_breaches(totals: BreachTotals, run: Run) -> Bool {
  minutes = range_list(0, 1440)
  totals.eleven_hour == minutes.count(minute => breaks(run, :eleven_hour, minute))
    and totals.fourteen_hour == minutes.count(minute => breaks(run, :fourteen_hour, minute))
    and totals.rest_break == minutes.count(minute => breaks(run, :rest_break, minute))
    and totals.any == minutes.count(minute => {
      breaks(run, :eleven_hour, minute)
        or breaks(run, :fourteen_hour, minute)
        or breaks(run, :rest_break, minute)
    })
}

// ## Finding breaches

// Which limits one minute breaks.
data Broken { eleven_hour: Bool, fourteen_hour: Bool, rest_break: Bool }

fn Broken.has(self, limit: Limit) -> Bool {
  match limit {
    :eleven_hour => @eleven_hour
    :fourteen_hour => @fourteen_hour
    :rest_break => @rest_break
  }
}

spec fn judges(judged: [Broken], run: Run) -> Bool {
  every minute, each in judged {
    each.eleven_hour == breaks(run, :eleven_hour, minute)
      and each.fourteen_hour == breaks(run, :fourteen_hour, minute)
      and each.rest_break == breaks(run, :rest_break, minute)
  }
}

// Returns what each minute of the run's last day breaks.
fn judge_minutes(run: Run) -> List<Broken> {
  claim result.size == 1440 and judges(result, run)

  carried = run.minutes.size - minutes_per_day
  var judged = List<Broken>()
  var rested = rest_between_shifts, shift_start = 0, driven_in_shift = 0
  var paused = 0, driven_since_break = 0
  for at, status in run.minutes {
    invariant judged.size == max(at - carried, 0) and judges(judged, run)
    invariant 0 <= rested <= at + 600 and 0 <= paused <= at
    invariant every earlier in max(at - rested, 0)..at { is_resting(run.minutes[earlier]) }
    invariant rested == at + 600 or (rested < at and not is_resting(run.minutes[at - rested - 1]))
    invariant every earlier in at - paused..at { run.minutes[earlier] != :driving }
    invariant paused == at or run.minutes[at - paused - 1] == :driving
    invariant shift_start == start_of_shift(run, max(at - 1, 0))
    invariant driven_in_shift == driving_between(run, shift_start, at)
    invariant driven_since_break == driving_between(run, end_of_last_break(run, max(at - 1, 0)), at)

    is_rest = status is :off_duty | :sleeper
    if not is_rest and rested >= rest_between_shifts {
      shift_start = at
      driven_in_shift = 0
    }

    if paused >= min_break { driven_since_break = 0 }

    is_driving = status == :driving
    if at >= carried {
      judged.push(Broken {
        eleven_hour: is_driving and driven_in_shift >= max_driving_per_shift,
        fourteen_hour: is_driving and at - shift_start >= max_shift_length,
        rest_break: is_driving and driven_since_break >= max_driving_between_breaks,
      })
    }

    rested = if is_rest { rested + 1 } else { 0 }
    paused = if is_driving { 0 } else { paused + 1 }
    if is_driving {
      driven_in_shift += 1
      driven_since_break += 1
    }
  }

  judged
}

pub fn breaches(run: Run) -> List<Breach> {
  claim lists_breaches(result, run)

  judged = judge_minutes(run)
  var found = List<Breach>()
  for start in 0..minutes_per_day {
    invariant every breach in found { is_whole_stretch(breach, run) and breach.start < start }

    for done, limit in Limit.all {
      invariant every breach in found {
        is_whole_stretch(breach, run)
          and (breach.start < start or (breach.start == start and Int(breach.limit) < done))
      }

      invariant is_in_order(found)
      invariant every minute in 0..=start {
        every other: Limit {
          if breaks(run, other, minute) and (minute < start or Int(other) < done) {
            is_listed(found, other, minute)
          }
        }
      }

      if judged[start].has(limit) and (start == 0 or not judged[start - 1].has(limit)) {
        found.push(Breach { start, end: end_of_breach(judged, limit, start), limit })
      }
    }
  }

  found
}

// Returns the first minute after `start` that keeps the limit, or else the end of the day.
fn end_of_breach(judged: [Broken], limit: Limit, start: Minute) -> Minute {
  require start < judged.size == minutes_per_day
  claim start < result
  claim every minute in start + 1..result { judged[minute].has(limit) }
  claim result == minutes_per_day or not judged[result].has(limit)

  var end = start + 1
  while end < minutes_per_day and judged[end].has(limit) { end += 1 }

  end
}

pub fn breach_totals(run: Run) -> BreachTotals {
  claim counts_breaches(result, run)

  judged = judge_minutes(run)
  BreachTotals {
    eleven_hour: judged.count(each => each.eleven_hour),
    fourteen_hour: judged.count(each => each.fourteen_hour),
    rest_break: judged.count(each => each.rest_break),
    any: judged.count(each => each.eleven_hour or each.fourteen_hour or each.rest_break),
  }
}

// ## What would wrong a driver or an auditor

// Nobody is accused for a run with at most 8 hours' driving, whose work all fits in 14 hours.
pub proof fn short_run_is_clean(run: Run, first: Size) {
  require driving_between(run, 0, run.minutes.size) <= 480
  require every at, status in run.minutes { first <= at < first + 840 or is_resting(status) }
  claim breaches(run).is_empty()

  if breaches(run).first() is some(breach) {
    at = midnight(run) + breach.start
    prove breaks(run, breach.limit, breach.start)
    shift_begins_with_work(run, at, at)
    driving_splits(run, 0, start_of_shift(run, at), at)
  }
}

// Whatever else the logs say, driving on after 11 hours of it, with no 10 hours' rest, is shown,
// even if it began before midnight.
pub proof fn long_drive_is_shown(run: Run, start: Size, minute: Minute) {
  spec at = midnight(run) + minute

  require start <= at < run.minutes.size
    and run.minutes[start] == :driving
    and run.minutes[at] == :driving
  require driving_between(run, start, at) >= 660
  require range_list(start, at).count(each => is_resting(run.minutes[each])) < 600

  claim is_listed(breaches(run), :eleven_hour, minute)

  shift_goes_on(run, start, at)
}

// Carrying a day in never hides a breach.
pub proof fn carrying_in_hides_nothing(day: Timeline, carried_in: Timeline?) {
  spec alone = Run.of(day)
  spec run = Run.of(day, carried_in)
  claim includes(breaches(run), breaches(alone))

  prove every minute in 0..1440 {
    every limit: Limit {
      if breaks(alone, limit, minute) { breaks(run, limit, minute) }
    }
  } by {
    shift_only_grows(alone, run, minute)
    driving_since_break_only_grows(alone, run, minute)
  }
}

spec fn is_last_day_of(alone: Run, run: Run) -> Bool {
  alone.minutes.size == 1440 and every at in midnight(run)..run.minutes.size {
    run.minutes[at] == alone.minutes[at - midnight(run)]
  }
}

proof fn shift_only_grows(alone: Run, run: Run, minute: Minute) {
  require is_last_day_of(alone, run) and minute < 1440

  spec at = midnight(run) + minute
  claim at - start_of_shift(run, at) >= minute - start_of_shift(alone, minute)
  claim driving_between(run, start_of_shift(run, at), at)
    >= driving_between(alone, start_of_shift(alone, minute), minute)

  if minute > 0 and not starts_shift(alone, minute) {
    prove not starts_shift(run, at)
    shift_only_grows(alone, run, minute - 1)
  }
}

proof fn driving_since_break_only_grows(alone: Run, run: Run, minute: Minute) {
  require is_last_day_of(alone, run) and minute < 1440

  spec at = midnight(run) + minute
  claim driving_between(run, end_of_last_break(run, at), at)
    >= driving_between(alone, end_of_last_break(alone, minute), minute)

  if minute > 0 and not follows_break(alone, minute) {
    if follows_break(run, at) {
      // That break began before midnight, so the day has had no driving yet.
      prove every earlier in max(minute - 30, 0)..minute { alone.minutes[earlier] != :driving }
    } else {
      driving_since_break_only_grows(alone, run, minute - 1)
    }
  }
}

proof fn driving_splits(run: Run, start: Size, middle: Size, end: Size) {
  require start <= middle <= end <= run.minutes.size
  claim driving_between(run, start, end)
    == driving_between(run, start, middle) + driving_between(run, middle, end)

  if middle < end { driving_splits(run, start, middle, end - 1) }
}

proof fn shift_begins_with_work(run: Run, worked: Size, at: Size) {
  require worked <= at < run.minutes.size and not is_resting(run.minutes[worked])
  claim not is_resting(run.minutes[start_of_shift(run, at)])

  if at > 0 and not starts_shift(run, at) {
    if worked < at {
      shift_begins_with_work(run, worked, at - 1)
    } else if run.minutes[..at].find_last_where(status => not is_resting(status)) is some(earlier) {
      shift_begins_with_work(run, earlier, at - 1)
    }
  }
}

proof fn shift_goes_on(run: Run, start: Size, at: Size) {
  require start <= at < run.minutes.size and run.minutes[start] == :driving
  require range_list(start, at).count(each => is_resting(run.minutes[each])) < 600
  claim start_of_shift(run, at) <= start

  if start < at {
    shift_goes_on(run, start, at - 1)
    if starts_shift(run, at) { rest_is_counted(run, start, at - 600, at) }
  }
}

proof fn rest_is_counted(run: Run, start: Size, from: Size, until: Size) {
  require start <= from <= until <= run.minutes.size
  require every at in from..until { is_resting(run.minutes[at]) }
  claim range_list(start, until).count(each => is_resting(run.minutes[each])) >= until - from

  if from < until { rest_is_counted(run, start, from, until - 1) }
}
