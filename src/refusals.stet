import error

// A 400 that names the field, as the library's do for a value of the wrong type.
pub fn bad_field(field: Str, take reason: error.Sentence) -> error.Error {
  error.with_field(error.bad_request(reason), field)
}
