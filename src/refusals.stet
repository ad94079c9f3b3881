// Refusals that several routes share.
import error { Error, Sentence }

pub fn bad_field(field: Str, problem: Sentence) -> Error {
  error.with_field(error.bad_request(problem), field)
}

// For a value that's well formed, but doesn't fit what's already recorded.
pub fn clash(field: Str, problem: Sentence, code: Sentence) -> Error {
  error.with_field(error.conflict(problem, code), field)
}

pub fn not_closed() -> Error {
  error.conflict("The month's targets haven't been closed yet.", code: "not_closed")
}
