// Refusals whose body has more than an `error` and a `message`. `errors` in src/main.stet writes
// them.
import error

// A 409 that names a ship, in its field `ship`.
pub fn naming_ship(name: Str, code: error.Sentence, message: Literal) -> error.Error {
  error.with_sentence(error.conflict(code: code), message, [("ship", name)])
}
