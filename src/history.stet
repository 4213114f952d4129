// A day's original log with its edits, and what they make of it.
import json { Json }
import sql { Row }
import uuid { Uuid }
import ./timeline { Minute, Segment, Status, Timeline }

pub data Edit {
  id: Uuid,
  load_order: Int = 0,  // how many of its day's edits were loaded before it
  editor: Text,
  edited_at: Moment,
  reason: Text,
  start: Minute,
  end: Minute,
  status: Status,
  size: Minute,
} where start < end

pub Edit is Json { skip load_order }
pub Edit is Row

pub type History { pub readonly original: Timeline, pub readonly edits: List<Edit> }
  // The edits are in the order that they were made. Ties go by the order of loading.
  claim every later in 1..@edits.size {
    @edits[later - 1].edited_at < @edits[later].edited_at
      or (@edits[later - 1].edited_at == @edits[later].edited_at
        and @edits[later - 1].load_order <= @edits[later].load_order)
  }

pub fn History.new(original: Timeline, take edits: List<Edit>) -> History {
  claim result.original == original and is_permutation(result.edits, edits)

  History { original, edits: edits.sorted_by(each => (each.edited_at, each.load_order)) }
}

fn History.segments(self) -> List<Segment> {
  claim result.size == @edits.size
  claim every i, each in @edits {
    result[i].start == each.start and result[i].end == each.end and result[i].status == each.status
  }

  @edits.map(each => Segment { start: each.start, end: each.end, status: each.status })
}

// Returns the day as the first `count` edits left it.
pub fn History.day_after(self, count: Size) -> Timeline {
  require count <= @edits.size
  claim every minute in 0..1440 {
    result.minutes[minute]
      == timeline.status_after(@original.minutes[minute], @segments()[..count], minute)
  }

  @original.replay(@segments()[..count])
}

// Returns how many minutes each edit changed.
pub fn History.sizes(self) -> List<Minute> { @original.edit_sizes(@segments()) }
