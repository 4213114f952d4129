import ./helpers/timelines { all_day }

fn made_at(second: u8, load_order: Int, status: Status) -> Edit {
  unchanged = Hours.of(all_day(:off_duty))
  Edit {
    id: uuid.nil,
    load_order,
    editor: "Dispatch",
    edited_at: Moment.from_seconds(second),
    reason: "Forgot",
    start: 0,
    end: 60,
    status,
    size: 0,
    hours: Flat(HoursChange.between(unchanged, unchanged)),
  }
}

test "rows in any order are replayed by their time, and ties by their loading" {
  history = History(all_day(:off_duty), [
    made_at(9, 2, :on_duty),
    made_at(9, 0, :driving),
    made_at(5, 3, :driving),
    made_at(7, 1, :driving),
  ])
  expect history.edits.map(each => each.load_order) == [3, 1, 0, 2]
  expect history.sizes() == [60, 0, 0, 60]
  expect history.day_after(0) == history.original
  expect history.day_after(4).minutes[0] == :on_duty
}

test "an edit's changes in hours are measured against the day as the earlier edits left it" {
  history = History(all_day(:driving), [
    Edit { ..made_at(2, 0, :sleeper), start: 509, end: 510 },
    Edit { ..made_at(1, 1, :on_duty), start: 480, end: 509 },
  ])
  changes = history.hours_changes()
  expect changes.map(each => each.driving_change) == [-29, -1]
  expect changes.map(each => each.on_duty_change) == [29, 0]
  expect changes.map(each => each.eleven_hour_change) == [-29, -1]
  expect changes.map(each => each.fourteen_hour_change) == [0, 0]

  // The second edit completes a break, which allows driving until 990.
  expect changes.map(each => each.rest_break_change) == [-29, -481]
  expect changes.map(each => each.breach_change) == [-29, -181]
}
