// Refusals that say which part of a request is at fault.
import error { Error, Sentence }

pub fn bad_field(field: Str, problem: Sentence) -> Error {
  error.with_field(error.bad_request(problem), field)
}

// For a value that's well formed, but doesn't fit what's already recorded.
pub fn clash(field: Str, problem: Sentence, code: Sentence) -> Error {
  error.with_field(error.conflict(problem, code), field)
}
