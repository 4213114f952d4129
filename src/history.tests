fn made_at(second: u8, load_order: Int, status: Status) -> Edit {
  Edit {
    id: uuid.nil,
    load_order,
    editor: "Dispatch",
    edited_at: Moment.from_seconds(second),
    reason: "Forgot",
    start: 0,
    end: 60,
    status,
    size: 0,
  }
}

test "rows in any order are replayed by their time, and ties by their loading" {
  history = History(timeline.all_day(:off_duty), [
    made_at(9, 2, :on_duty),
    made_at(9, 0, :driving),
    made_at(5, 3, :driving),
    made_at(7, 1, :driving),
  ])
  expect history.edits.map(each => each.load_order) == [3, 1, 0, 2]
  expect history.sizes() == [60, 0, 0, 60]
  expect history.day_after(0) == history.original
  expect history.day_after(4).minutes[0] == :on_duty
}
