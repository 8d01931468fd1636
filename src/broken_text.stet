// Mends the text that a visitor's browser may have broken, in a body of JSON.
import json

// Puts U+FFFD in place of invalid UTF-8, and of each half of a surrogate pair that's alone.
pub fn mend(body: [u8]) -> Text {
  text = body.utf8_lossy()

  // `make_strict` would also mend bad syntax, such as a trailing comma, so it's only given JSON.
  if not json.has_lone_surrogate(text) or json.RawJson.read_json(text) is none { return text }
  json.make_strict(text, :null).into_text() else panic("it only replaced escapes")
}
