// Refusals that quote what the caller wrote, such as the part of a formula that's at fault.
import error
import json
import server/http

pub type Code =
  | bad_syntax
  | unknown_unit
  | unknown_name
  | unlike_dimensions
  | wrong_dimension
  | temperature_mixup
  | angle_mixup
  | below_absolute_zero
  | inexact_exponent
  | exponent_too_large
  | out_of_range
  | ambiguous_temperature
  | too_complex
  | no_value
  | zero_target

// A piece of an expression, which begins `start` characters into it.
pub data Part { text: Text, start: Size }

// Returns a 422. The message and the part are sent to the caller, and only the code is logged.
pub fn new(code: Code, message: Str, part: Part? = none) -> error.Error {
  claim if part is some(quoted) { quotes(result, quoted) }

  var values: List<(Text, Text)> = [("message", message)]
  if part is some(quoted) {
    values += [("part", quoted.text), ("start", "{quoted.start}")]
  }

  error.with_sentence(error.new(422, code: "{code}"), `{message}`, values)
}

// Whether a failure is a refusal that quotes this part, and says where it begins.
pub spec fn quotes(failure: error.Error, part: Part) -> Bool {
  failure.status == 422
    and detail(failure, "part") == part.text
    and detail(failure, "start") == "{part.start}"
}

// Says which field of the request's body a refusal is about.
pub fn in_field(take failure: error.Error, field: Str) -> error.Error {
  (_, values) = failure.sentence() else return failure
  error.with_sentence(failure, `{message}`, values + [("field", Text(field))])
}

// Checks each item of a list in the request's body. A refusal names its item, as in `show[0]`.
pub fn check_items<T, R: Owned>(
  list: Str,
  items: [T],
  check: fn(T) -> R fails error.Error,
) -> List<R> {
  var checked = List<R>()
  for i, it in items {
    made = check(it) catch failure { fail in_field(failure, "{list}[{i}]") }
    checked.push(made)
  }

  checked
}

// Returns a refusal's "message", "field", "part" or "start", if it has one.
pub fn detail(failure: error.Error, name: Str) -> Text? {
  (_, values) = try failure.sentence()
  (try values.first_where(((key, _)) => key == name)).1
}

data RefusalJson is json.Json { error: Text, message: Text, field: Text?, part: Text?, start: Int? }

// Makes the response for any failure. The library's own keep their usual form.
pub fn respond(request: http.Request, failure: error.Error) -> http.Response {
  message = detail(failure, "message") else return http.coded_errors(request, failure)
  body = RefusalJson {
    error: failure.code,
    message,
    field: detail(failure, "field"),
    part: detail(failure, "part"),
    start: detail(failure, "start")?.to_int(),
  }

  http.json(failure.status, json.encode(body))
}
