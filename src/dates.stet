// Where a filter compares a date with a time, the time counts as its date in UTC. The library would
// take the date as its first midnight, and so leave out the rest of that day.
import filters { Filter, Name, Operand, Value }

// Returns the filter with each time that it compares with a date replaced by that time's date. The
// result can name the hidden fields that queries.stet has for those.
pub fn by_whole_days(filter: Filter) -> Filter {
  match filter {
    :all_of(parts) => :all_of(parts.map(part => by_whole_days(part)))
    :any_of(parts) => :any_of(parts.map(part => by_whole_days(part)))
    :none_of(parts) => :none_of(parts.map(part => by_whole_days(part)))
    :compare(left, comparison, right) => if is_date(left) or is_date(right) {
      :compare(without_time(left), comparison, without_time(right))
    } else {
      filter
    }
    :one_of(operand, listed) if is_date(operand) => {
      :one_of(operand, listed.map(value => value_without_time(value)))
    }

    // The same list may have times too, which are compared exactly.
    :one_of(operand, listed) if listed.any(value => value is :date(_)) => :any_of([
      :one_of(without_time(operand), listed.filter(value => value is :date(_))),
      :one_of(operand, listed.filter(value => value is not :date(_))),
    ])

    // A search has no relations, so any `exists` is refused.
    :one_of(_, _) | :is_null(_) | :exists(_, _) => filter
  }
}

fn is_date(operand: Operand) -> Bool {
  match operand {
    :field(name) => name.text == "day"
    :value(value) => value is :date(_)
  }
}

// Anything but a time is returned as it is.
fn without_time(operand: Operand) -> Operand {
  match operand {
    :field(name) => match name.text {
      "edited_at" => :field(Name { ..name, text: "edited_on" })
      "recorded_at" => :field(Name { ..name, text: "recorded_on" })
      else => operand
    }
    :value(value) => :value(value_without_time(value))
  }
}

// A midnight compares as its date does. Unlike a Date, it can be in any year.
fn value_without_time(value: Value) -> Value {
  if value is :time(moment) { :time(moment.round_down(24h)) } else { value }
}
