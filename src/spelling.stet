// A misspelled status or verdict would match nothing, which reads as a clean audit.
import error
import filters { Filter }

// Fails with a 400 that lists `values` if the filter tests whether the field is any other text.
pub fn check_spelling(filter: Filter, field: Literal, values: [Literal]) {
  match filter {
    // `!=` and `not in` are read as a `none_of`.
    :all_of(parts) | :any_of(parts) | :none_of(parts) => for part in parts {
      check_spelling(part, field, values)
    }
    :compare(:field(name), :equal, :value(value))
      | :compare(:value(value), :equal, :field(name)) => if name.text == field {
        check_value(value, field, values)
      }
    :one_of(:field(name), listed) => if name.text == field {
      for value in listed { check_value(value, field, values) }
    }

    // A search has no relations, so any `exists` is refused later.
    :compare(_, _, _) | :one_of(_, _) | :is_null(_) | :exists(_, _) => {}
  }
}

fn check_value(value: filters.Value, field: Literal, values: [Literal]) {
  if value is :text(text) and not values.any(each => each == text) {
    var listed: error.Sentence = "{values[0]}"
    for each in values[1..] { listed = "{listed}, {each}" }
    fail error.with_field(error.bad_request("a {field} is one of {listed}"), "filter")
  }
}
