// Refusals that say which part of a request is at fault.
import error { Error, Sentence }

pub fn bad_field(field: Str, problem: Sentence) -> Error {
  error.with_field(error.bad_request(problem), field)
}
