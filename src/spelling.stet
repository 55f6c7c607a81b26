// The names that the service matches on, which are those of ingredients and categories.
import error
import unicode

// Returns a new name as it's stored. Fails with 400 if it has spacing or characters that a reader
// can't see, since it could then look just like another name and never match it.
pub fn new_key(field: Str, typed: Str) -> Text {
  key = unicode.name_key(typed)
  is_visible =
    key.char_list().all(c => unicode.is_printable(c) and not unicode.is_default_ignorable(c))
  if key.contains("  ") or not is_visible {
    refusal = error.bad_request("Type it with single, plain spaces, and no invisible characters.")
    fail error.with_field(refusal, field)
  }

  key
}
