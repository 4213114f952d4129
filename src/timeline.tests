import ./helpers/timelines { all_day, segment }

test "neighbors with the same status merge" {
  day = Timeline.of([
    segment(0, 300, :off_duty),
    segment(300, 360, :off_duty),
    segment(360, 1439, :driving),
    segment(1439, 1440, :off_duty),
  ])
  expect day?.segments()
    == [segment(0, 360, :off_duty), segment(360, 1439, :driving), segment(1439, 1440, :off_duty)]
}

test "a log that doesn't cover the day exactly once is refused" {
  expect Timeline.of([]) is none
  expect Timeline.of([segment(1, 1440, :sleeper)]) is none
  expect Timeline.of([segment(0, 1439, :sleeper)]) is none
  expect Timeline.of([segment(0, 600, :sleeper), segment(601, 1440, :driving)]) is none
  expect Timeline.of([segment(0, 600, :sleeper), segment(599, 1440, :driving)]) is none
  expect Timeline.of([segment(600, 1440, :driving), segment(0, 600, :sleeper)]) is none
}

test "the status may change every minute" {
  log = List.filled_by(1440, minute => segment(minute, minute + 1, Status.all[minute % 4]))
  expect Timeline.of(log)?.segments() == log
}

test "a later edit wins where two overlap" {
  edits = [segment(60, 180, :driving), segment(120, 240, :on_duty)]
  expect all_day(:off_duty).replay(edits).segments() == [
    segment(0, 60, :off_duty),
    segment(60, 120, :driving),
    segment(120, 240, :on_duty),
    segment(240, 1440, :off_duty),
  ]
}

test "an edit's size leaves out the minutes that already had its status" {
  edits = [
    segment(60, 180, :driving),
    segment(120, 240, :driving),
    segment(60, 240, :driving),
    segment(0, 1440, :off_duty),
  ]
  expect all_day(:off_duty).edit_sizes(edits) == [120, 60, 0, 180]
  expect all_day(:off_duty).replay(edits) == all_day(:off_duty)
}
