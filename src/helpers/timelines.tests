// Days for the tests that need no server.
import random
import ../timeline { Minute, Segment, Status, Timeline }
import ./draws { pick }

pub fn segment(start: Minute, end: Minute, status: Status) -> Segment {
  Segment { start, end, status }
}

pub fn day_of(segments: [Segment]) -> Timeline {
  Timeline.of(segments) else panic("the segments cover the day")
}

pub fn all_day(status: Status) -> Timeline { day_of([segment(0, 1440, status)]) }

// Sums of these often fall on a limit, or a minute to either side of it.
const lengths: [Int] = [1, 1, 15, 29, 30, 31, 60, 150, 179, 180, 300, 479, 480, 599, 600]

pub fn draw_day(edit rng: random.Rng) -> Timeline {
  var minutes = List<Status>()
  while minutes.size < 1440 {
    status = if rng.chance(0.4) { Status.driving } else { pick(edit rng, Status.all) }
    minutes.grow_by(pick(edit rng, lengths), status)
  }

  day_of(List.filled_by(1440, at => segment(at, at + 1, minutes[at])))
}

pub fn names_in(day: Timeline) -> List<Text> { day.minutes.map(status => Text(status.name)) }
