// Where a filter compares a date with a time, the time counts as its date in UTC. The library would
// take the date as its first midnight, and so leave out the rest of that day.
import filters { Filter, Name, Operand, Value }
import ./search_rows { Field }

// Returns the filter with each time that it compares with a date replaced by that time's date. The
// result can name the fields' date columns.
pub fn by_whole_days<T>(filter: Filter, fields: [Field<T>]) -> Filter {
  match filter {
    :all_of(parts) => :all_of(parts.map(part => by_whole_days(part, fields)))
    :any_of(parts) => :any_of(parts.map(part => by_whole_days(part, fields)))
    :none_of(parts) => :none_of(parts.map(part => by_whole_days(part, fields)))
    :compare(left, comparison, right) => if is_date(left, fields) or is_date(right, fields) {
      :compare(without_time(left, fields), comparison, without_time(right, fields))
    } else {
      filter
    }
    :one_of(operand, listed) if is_date(operand, fields) => {
      :one_of(operand, listed.map(value => value_without_time(value)))
    }

    // The same list may have times too, which are compared exactly.
    :one_of(operand, listed) if listed.any(value => value is :date(_)) => :any_of([
      :one_of(without_time(operand, fields), listed.filter(value => value is :date(_))),
      :one_of(operand, listed.filter(value => value is not :date(_))),
    ])

    // A search has no relations, so any `exists` is refused.
    :one_of(_, _) | :is_null(_) | :exists(_, _) => filter
  }
}

fn is_date<T>(operand: Operand, fields: [Field<T>]) -> Bool {
  match operand {
    :field(name) => fields.any(field => field.column.name == name.text and field.kind == :date)
    :value(value) => value is :date(_)
  }
}

// Anything but a time is returned as it is.
fn without_time<T>(operand: Operand, fields: [Field<T>]) -> Operand {
  match operand {
    :field(name) => {
      field = fields.first_where(each => each.column.name == name.text)
      date_column = field?.date_column else return operand
      :field(Name { ..name, text: date_column.name })
    }
    :value(value) => :value(value_without_time(value))
  }
}

// A midnight compares as its date does. Unlike a Date, it can be in any year.
fn value_without_time(value: Value) -> Value {
  if value is :time(moment) { :time(moment.round_down(24h)) } else { value }
}
