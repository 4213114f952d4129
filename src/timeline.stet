// One day of a driver's log, minute by minute, and the segments that it's read from and shown as.
import json { Json }
import sql { Row }

pub const minutes_per_day = 1440

pub type Status = off_duty | sleeper | driving | on_duty
pub Status is Json
pub Status is Row

// Minutes since midnight. 1440 is the end of the day.
pub type Minute = Int where 0 <= it <= minutes_per_day

// A status from `start` up to, but not including, `end`.
pub data Segment is Json { start: Minute, end: Minute, status: Status }
  where start < end, "must end after it starts"

// The status in each minute of a day.
pub type Timeline { pub readonly minutes: List<Status> } where minutes.size == minutes_per_day

// The segments run from midnight to `until`, and each starts where the one before it ends.
pub spec fn runs_until(segments: [Segment], until: Int) -> Bool {
  if segments.size == 0 { return until == 0 }
  segments[0].start == 0
    and segments[segments.size - 1].end == until
    and every i in 1..segments.size { segments[i].start == segments[i - 1].end }
}

pub spec fn is_merged(segments: [Segment]) -> Bool {
  every i in 1..segments.size { segments[i].status != segments[i - 1].status }
}

// Each minute of each segment has that segment's status.
pub spec fn agrees(segments: [Segment], minutes: [Status]) -> Bool {
  every segment in segments {
    segment.end <= minutes.size
      and every minute in segment.start..segment.end { minutes[minute] == segment.status }
  }
}

// Returns none if the segments have a gap or an overlap, or are out of order.
pub fn Timeline.of(segments: [Segment]) -> Timeline? {
  claim (result is not none) == runs_until(segments, 1440)
  claim if result is some(day) { agrees(segments, day.minutes) }

  var minutes = List<Status>()
  for segment in segments {
    if segment.start != minutes.size { return none }
    minutes.grow_to(segment.end, segment.status)
  }

  if minutes.size != minutes_per_day { return none }
  Timeline { minutes }
}

pub fn Timeline.segments(self) -> List<Segment> {
  claim runs_until(result, 1440) and is_merged(result) and agrees(result, @minutes)

  var segments = List<Segment>(), start = 0
  while start < minutes_per_day {
    invariant if segments.size > 0 and start < minutes_per_day {
      segments[segments.size - 1].status != @minutes[start]
    }

    end = @end_of_status(start)
    segments.push(Segment { start, end, status: @minutes[start] })
    start = end
  }

  segments
}

// A log is saved as its segments, so they have to give the same day again.
pub proof fn segments_read_back(day: Timeline) {
  claim Timeline.of(day.segments()) == day

  segments = day.segments()
  prove every minute in 0..1440 {
    any segment in segments { segment.start <= minute < segment.end }
  }
}

// Returns the first minute after `start` that has another status, or else the end of the day.
pub fn Timeline.end_of_status(self, start: Minute) -> Minute {
  require start < minutes_per_day
  claim start < result
  claim every minute in start..result { @minutes[minute] == @minutes[start] }
  claim result == minutes_per_day or @minutes[result] != @minutes[start]

  var end = start + 1
  while end < minutes_per_day and @minutes[end] == @minutes[start] { end += 1 }

  end
}

// Gives the minutes of `change` its status, and returns how many of them had another.
pub fn Timeline.apply(edit self, change: Segment) -> Minute {
  claim every minute in 0..1440 {
    @minutes[minute]
      == if change.start <= minute < change.end { change.status } else { (old @minutes)[minute] }
  }

  claim result == (old @minutes)[change.start..change.end].count(status => status != change.status)

  changed = @minutes[change.start..change.end].count(status => status != change.status)
  for minute in change.start..change.end { @minutes[minute] = change.status }
  changed
}

// A minute has the status that the last edit to cover it gave it, or else the one that it began
// with.
pub spec fn status_after(original: Status, edits: [Segment], minute: Int) -> Status {
  last = edits.last() else return original
  if last.start <= minute < last.end { return last.status }
  status_after(original, edits[..edits.size - 1], minute)
}

// Returns the day as it is after these edits, which are in the order that they were made.
pub fn Timeline.replay(self, edits: [Segment]) -> Timeline {
  claim every minute in 0..1440 {
    result.minutes[minute] == status_after(@minutes[minute], edits, minute)
  }

  var day = copy self
  for change in edits { _ = day.apply(change) }

  day
}

// Returns how many minutes each edit changed, in the day as the edits before it left it.
pub fn Timeline.edit_sizes(self, edits: [Segment]) -> List<Minute> {
  claim result.size == edits.size
  claim every i in 0..edits.size {
    result[i] == range_list(edits[i].start, edits[i].end)
      .count(minute => status_after(@minutes[minute], edits[..i], minute) != edits[i].status)
  }

  var day = copy self, sizes = List<Minute>()
  for done, change in edits {
    invariant every minute in 0..1440 {
      day.minutes[minute] == status_after(@minutes[minute], edits[..done], minute)
    }

    invariant every i in 0..done {
      sizes[i] == range_list(edits[i].start, edits[i].end)
        .count(minute => status_after(@minutes[minute], edits[..i], minute) != edits[i].status)
    }

    sizes.push(day.apply(change))
  }

  sizes
}
