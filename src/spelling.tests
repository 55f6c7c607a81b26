import unicode

fn code_points(property: Str) -> Set<Int> {
  var found = Set<Int>()
  for range in (unicode.property_ranges(property) else panic("Unicode has it")).chunks(2) {
    for code in range[0]..=range[1] { found.add(code) }
  }

  found
}

fn is_accepted(typed: Str) -> Bool {
  _ = checked_key("name", typed, _ => false) catch _ { return false }
  true
}

// Every character is tried, after a letter and after a digit.
test "a new name may have any visible letter, digit or ASCII character, and marks on letters" {
  set_time_limit(120s)
  (letters, marks, digits) = (code_points("L"), code_points("M"), code_points("Nd"))
  invisible = code_points("Default_Ignorable_Code_Point").union(Set.of([0x13441, 0x13442, 0x16fe4]))
  other_forms = [0x345, 0x37e, 0x1fef]  // These are stored as the letter ι, as ; and as `.
  var misjudged = List<Int>()
  for code in 0..=0x10ffff {
    c = Char.of(u32(code)) else continue
    is_listed = 0x20 <= code <= 0x7e or letters.has(code) or digits.has(code)
    stands_alone = (is_listed or other_forms.has(code)) and not invisible.has(code)
    is_mark = marks.has(code) and not invisible.has(code)
    if (is_accepted("x{c}x"), is_accepted("1{c}x")) != (stands_alone or is_mark, stands_alone) {
      misjudged.push(code)
    }
  }

  expect misjudged == []
}

test "a mark needs a letter, which may have several" {
  expect is_accepted("x\u{323}\u{301}")
  expect not is_accepted(each("\u{301}x", "x \u{301}x", "x-\u{323}\u{301}"))
}
