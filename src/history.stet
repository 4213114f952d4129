// A day's original log with its edits, and what they make of it.
import format { Flat }
import json { Json }
import sql { Row }
import uuid { Uuid }
import ./comparison { Hours, HoursChange }
import ./timeline { Minute, Segment, Status, Timeline }

pub data Edit {
  id: Uuid,
  load_order: Int = 0,  // how many of its day's edits were loaded before it
  editor: Text,
  edited_at: Moment,
  reason: Text,
  start: Minute,
  end: Minute,
  status: Status,
  size: Minute,
  hours: Flat<HoursChange>,
} where start < end

pub Edit is Json { skip load_order }
pub Edit is Row

pub type History { pub readonly original: Timeline, pub readonly edits: List<Edit> }
  // The edits are in the order that they were made. Ties go by the order of loading.
  claim every later in 1..@edits.size {
    @edits[later - 1].edited_at < @edits[later].edited_at
      or (@edits[later - 1].edited_at == @edits[later].edited_at
        and @edits[later - 1].load_order <= @edits[later].load_order)
  }

pub fn History.new(original: Timeline, take edits: List<Edit>) -> History {
  claim result.original == original and is_permutation(result.edits, edits)

  History { original, edits: edits.sorted_by(each => (each.edited_at, each.load_order)) }
}

fn History.segments(self) -> List<Segment> {
  claim result.size == @edits.size
  claim every i, each in @edits {
    result[i].start == each.start and result[i].end == each.end and result[i].status == each.status
  }

  @edits.map(each => Segment { start: each.start, end: each.end, status: each.status })
}

// A minute's status once the first `count` edits have been made.
spec fn History.status_after(self, count: Size, minute: Int) -> Status {
  timeline.status_after(@original.minutes[minute], @segments()[..count], minute)
}

// Returns the day as the first `count` edits left it.
pub fn History.day_after(self, count: Size) -> Timeline {
  require count <= @edits.size
  claim every minute in 0..1440 { result.minutes[minute] == @status_after(count, minute) }

  @original.replay(@segments()[..count])
}

// Returns the day with all of its edits applied.
pub fn History.edited(self) -> Timeline {
  claim every minute in 0..1440 { result.minutes[minute] == @status_after(@edits.size, minute) }

  @day_after(@edits.size)
}

// How many of the minutes before `until` the edit at this position changed.
spec fn History.changed_by(self, at: Size, until: Minute) -> Int {
  range_list(0, until).count(minute => @status_after(at, minute) != @status_after(at + 1, minute))
}

// Returns how many of the day's minutes each edit changed.
pub fn History.sizes(self) -> List<Minute> {
  claim result.size == @edits.size
  claim every at in 0..@edits.size { result[at] == @changed_by(at, 1440) } by {
    changes_stay_inside(self, at, 1440)
  }

  @original.edit_sizes(@segments())
}

// An edit changes nothing outside its own minutes, so only those need counting.
proof fn changes_stay_inside(history: History, at: Size, until: Minute) {
  require at < history.edits.size

  spec change = history.segments()[at]
  claim history.changed_by(at, until)
    == range_list(min(change.start, until), min(change.end, until))
      .count(minute => history.status_after(at, minute) != change.status)

  if until > 0 { changes_stay_inside(history, at, until - 1) }
}

// Returns what each edit did to the day's totals.
pub fn History.hours_changes(self) -> List<HoursChange> {
  claim result.size == @edits.size
  claim every at in 0..@edits.size {
    result[at] == HoursChange.between(Hours.of(@day_after(at)), Hours.of(@day_after(at + 1)))
  }

  var day = copy @original, before = Hours.of(@original), changes = List<HoursChange>()
  for done, change in @segments() {
    invariant day == @day_after(done) and before == Hours.of(day) and changes.size == done

    _ = day.apply(change)
    prove day == @day_after(done + 1)
    after = Hours.of(day)
    changes.push(HoursChange.between(before, after))
    before = after
  }

  changes
}

// The changes of the edits in `from..until` add up to what the replay of those edits shows. That
// covers the replay of one edit, and that of the whole day.
pub proof fn changes_agree_with_replay(history: History, from: Size, until: Size) {
  require from <= until <= history.edits.size
  claim comparison.add_up_to(
    history.hours_changes()[from..until],
    comparison.compare(history.day_after(from), history.day_after(until)),
  )

  changes_add_up(history, from, until)
}

proof fn changes_add_up(history: History, from: Size, until: Size) {
  require from <= until <= history.edits.size

  spec changes = history.hours_changes()[from..until]
  spec whole =
    HoursChange.between(Hours.of(history.day_after(from)), Hours.of(history.day_after(until)))
  claim changes.sum(each => each.driving_change) == whole.driving_change
    and changes.sum(each => each.on_duty_change) == whole.on_duty_change
    and changes.sum(each => each.eleven_hour_change) == whole.eleven_hour_change
    and changes.sum(each => each.fourteen_hour_change) == whole.fourteen_hour_change
    and changes.sum(each => each.rest_break_change) == whole.rest_break_change
    and changes.sum(each => each.breach_change) == whole.breach_change

  if from < until { changes_add_up(history, from, until - 1) }
}
