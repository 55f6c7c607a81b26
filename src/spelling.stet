// The names that the service matches on, which are those of ingredients and categories.
import error
import unicode

// Returns a name as it's stored, or would be. Fails with 400 unless it's plainly spelled, since it
// could then look just like another name and never match it.
//
// A name that's already stored is accepted however it's spelled, or staff would retype it and make
// a twin. `is_stored` is only asked about one that isn't plain.
pub fn checked_key(field: Str, typed: Str, is_stored: fn(Str) -> Bool fails error.Error) -> Text {
  key = unicode.name_key(typed)
  if not is_plain(key) and not is_stored(key) {
    refusal =
      error.bad_request("Use only letters, digits, ASCII punctuation and single, plain spaces.")
    fail error.with_field(refusal, field)
  }

  key
}

fn is_plain(key: Str) -> Bool {
  var is_on_letter = false
  for c in key.chars {
    is_mark = unicode.category(c) is :nonspacing_mark | :spacing_mark | :enclosing_mark
    is_on_letter = unicode.is_letter(c) or (is_mark and is_on_letter)
    is_allowed = is_on_letter or unicode.is_digit(c) or c is ' '..='~'
    if not is_allowed or is_invisible(c) { return false }
  }

  not key.contains("  ")
}

// Unicode counts some of these as letters or marks. The three that it doesn't call ignorable are
// two Egyptian blanks and the Khitan filler.
fn is_invisible(c: Char) -> Bool {
  unicode.is_default_ignorable(c) or c is '\u{13441}' | '\u{13442}' | '\u{16fe4}'
}
