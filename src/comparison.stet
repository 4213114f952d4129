// Two versions of a day side by side, with their totals, their breaches and the minutes that
// differ.
import csv { Csv }
import json { Json }
import sql { Row }
import ./hours { Breach, BreachTotals, Run }
import ./timeline { Minute, Segment, Status, Timeline, minutes_per_day }

// The minutes in each status. `on_duty` doesn't include driving.
pub data Totals is Json { off_duty: Int, sleeper: Int, driving: Int, on_duty: Int }

pub data Version is Json {
  segments: List<Segment>,
  totals: Totals,
  breaches: List<Breach>,
  breach_totals: BreachTotals,
}

// The minutes from `start` up to, but not including, `end` went from one status to another.
pub data Change is Json { start: Minute, end: Minute, from: Status, to: Status } where start < end

pub data Comparison is Json { original: Version, edited: Version, difference: List<Change> }

// Totals after an edit minus the same totals before it, so a negative one means minutes removed.
pub data HoursChange is Csv, Json, Row {
  driving_change: Int,
  on_duty_change: Int,
  eleven_hour_change: Int,
  fourteen_hour_change: Int,
  rest_break_change: Int,
  breach_change: Int,
}

spec fn segment_minutes(segments: [Segment], status: Status) -> Int {
  segments.sum(segment => if segment.status == status { segment.end - segment.start } else { 0 })
}

spec fn totals_match(totals: Totals, segments: [Segment]) -> Bool {
  totals.off_duty == segment_minutes(segments, :off_duty)
    and totals.sleeper == segment_minutes(segments, :sleeper)
    and totals.driving == segment_minutes(segments, :driving)
    and totals.on_duty == segment_minutes(segments, :on_duty)
}

// The version is the whole of that day, and nothing else.
spec fn shows(version: Version, day: Timeline) -> Bool {
  timeline.runs_until(version.segments, 1440)
    and timeline.is_merged(version.segments)
    and timeline.agrees(version.segments, day.minutes)
    and totals_match(version.totals, version.segments)
    and hours.lists_breaches(version.breaches, Run.of(day))
    and hours.counts_breaches(version.breach_totals, Run.of(day))
}

pub spec fn Version.judges_alone(self, day: Timeline) -> Bool {
  @breaches == hours.breaches(Run.of(day)) and @breach_totals == hours.breach_totals(Run.of(day))
}

// The changes cover exactly the minutes before `until` that differ, in order and each once, and
// give both statuses of each.
spec fn lists_differences(
  changes: [Change],
  original: Timeline,
  edited: Timeline,
  until: Minute,
) -> Bool {
  (every change in changes {
    change.end <= until and change.from != change.to and every minute in change.start..change.end {
      original.minutes[minute] == change.from and edited.minutes[minute] == change.to
    }
  })
    and (every i in 1..changes.size { changes[i - 1].end <= changes[i].start })
    and every minute in 0..until {
      original.minutes[minute] == edited.minutes[minute]
        or any change in changes { change.start <= minute < change.end }
    }
}

pub fn compare(original: Timeline, edited: Timeline) -> Comparison {
  claim shows(result.original, original) and shows(result.edited, edited)
  claim lists_differences(result.difference, original, edited, 1440)
  claim Hours.of(original).are_in(result.original) and Hours.of(edited).are_in(result.edited)
  claim result.original.judges_alone(original) and result.edited.judges_alone(edited)

  Comparison {
    original: version_of(original),
    edited: version_of(edited),
    difference: difference(original, edited),
  }
}

fn version_of(day: Timeline) -> Version {
  claim shows(result, day) and Hours.of(day).are_in(result) and result.judges_alone(day)

  // No minute of the day is left out of the totals, or counted twice.
  claim result.totals.off_duty
      + result.totals.sleeper
      + result.totals.driving
      + result.totals.on_duty
    == 1440

  segments = day.segments()
  var totals = Totals { off_duty: 0, sleeper: 0, driving: 0, on_duty: 0 }
  for done, segment in segments {
    invariant totals.off_duty + totals.sleeper + totals.driving + totals.on_duty
      == if done == 0 { 0 } else { segments[done - 1].end }

    invariant totals.driving
      == day.minutes[..if done == 0 { 0 } else { segments[done - 1].end }].count(
        status => status == :driving
      )
    invariant totals.on_duty
      == day.minutes[..if done == 0 { 0 } else { segments[done - 1].end }].count(
        status => status == :on_duty
      )

    length = segment.end - segment.start
    match segment.status {
      :off_duty => totals.off_duty += length
      :sleeper => totals.sleeper += length
      :driving => totals.driving += length
      :on_duty => totals.on_duty += length
    }
  }

  Version {
    segments,
    totals,
    breaches: hours.breaches(Run.of(day)),
    breach_totals: hours.breach_totals(Run.of(day)),
  }
}

// The totals that an edit has changes in. They're much quicker to work out than a whole Version.
pub data Hours { driving: Int, on_duty: Int, in_breach: BreachTotals }

pub spec fn Hours.are_in(self, version: Version) -> Bool {
  @driving == version.totals.driving
    and @on_duty == version.totals.on_duty
    and @in_breach == version.breach_totals
}

// Each of the six adds up to the edited day's total minus the original's.
pub spec fn add_up_to(changes: [HoursChange], compared: Comparison) -> Bool {
  (before, after) = (compared.original, compared.edited)
  changes.sum(each => each.driving_change) == after.totals.driving - before.totals.driving
    and changes.sum(each => each.on_duty_change) == after.totals.on_duty - before.totals.on_duty
    and changes.sum(each => each.eleven_hour_change)
      == after.breach_totals.eleven_hour - before.breach_totals.eleven_hour
    and changes.sum(each => each.fourteen_hour_change)
      == after.breach_totals.fourteen_hour - before.breach_totals.fourteen_hour
    and changes.sum(each => each.rest_break_change)
      == after.breach_totals.rest_break - before.breach_totals.rest_break
    and changes.sum(each => each.breach_change)
      == after.breach_totals.any - before.breach_totals.any
}

pub fn Hours.of(day: Timeline) -> Hours {
  Hours {
    driving: day.minutes.count(status => status == :driving),
    on_duty: day.minutes.count(status => status == :on_duty),
    in_breach: hours.breach_totals(Run.of(day)),
  }
}

pub fn HoursChange.between(before: Hours, after: Hours) -> HoursChange {
  HoursChange {
    driving_change: after.driving - before.driving,
    on_duty_change: after.on_duty - before.on_duty,
    eleven_hour_change: after.in_breach.eleven_hour - before.in_breach.eleven_hour,
    fourteen_hour_change: after.in_breach.fourteen_hour - before.in_breach.fourteen_hour,
    rest_break_change: after.in_breach.rest_break - before.in_breach.rest_break,
    breach_change: after.in_breach.any - before.in_breach.any,
  }
}

fn difference(original: Timeline, edited: Timeline) -> List<Change> {
  claim lists_differences(result, original, edited, 1440)

  var changes = List<Change>(), start: Minute = 0
  while start < minutes_per_day {
    // Each turn takes a stretch in which neither day changes status, so it's one change or none.
    invariant lists_differences(changes, original, edited, start)

    end = min(original.end_of_status(start), edited.end_of_status(start))
    (from, to) = (original.minutes[start], edited.minutes[start])
    if from != to { changes.push(Change { start, end, from, to }) }
    start = end
  }

  changes
}

fn Change.as_edit(self) -> Segment { Segment { start: @start, end: @end, status: @to } }

// Applying the difference to the original gives the edited day.
pub proof fn difference_leads_to_edited(original: Timeline, edited: Timeline) {
  claim original.replay(compare(original, edited).difference.map(change => change.as_edit()))
    == edited

  changes = compare(original, edited).difference
  edits = changes.map(change => change.as_edit())
  prove every minute in 0..1440 {
    timeline.status_after(original.minutes[minute], edits, minute) == edited.minutes[minute]
  } by {
    edits_that_agree(original.minutes[minute], edits, minute, edited.minutes[minute])
  }
}

// If all the edits of a minute give it one status, their order doesn't matter.
proof fn edits_that_agree(original: Status, edits: [Segment], minute: Int, status: Status) {
  require every change in edits {
    if change.start <= minute < change.end { change.status == status }
  }

  require original == status or any change in edits { change.start <= minute < change.end }
  claim timeline.status_after(original, edits, minute) == status

  if edits.last() is some(last) and not (last.start <= minute < last.end) {
    edits_that_agree(original, edits[..edits.size - 1], minute, status)
  }
}
