// The proof of spacing takes `key` as given, so these try it on whole ranges of characters.

// Returns those in the range that fail the test.
fn failing(first: u32, last: u32, passes: fn(Char) -> Bool) -> Text {
  var failed = ""
  for code in first..=last {
    c = Char.of(u32(code)) else continue
    if not passes(c) { failed.push_char(c) }
  }

  failed
}

test "no letter's case matters" {
  expect failing(0, 0x1ffff, c => {
    name = "Sa{c}du"
    not unicode.is_letter(c)
      or key(unicode.upper(name)) == key(name) and key(unicode.lower(name)) == key(name)
  }) == ""
}

test "each letter of the European and West African alphabets can be typed on a plain keyboard" {
  // Thorn and kra aren't forms of any other letter.
  expect failing(0xc0, 0x17f, c => c is 'Þ' | 'þ' | 'ĸ' or key("Sa{c}du").bytes.is_ascii()) == ""
  expect key("ƁɓƊɗƉɖƎǝƏəƐɛẸẹƑƒỊịƘƙŊŋṄṅƆɔỌọṢṣỤụƲʋƳƴ") == "bbddddeeeeeeeeffiikknnnnoooossuuvvyy"
}

test "an accent or an apostrophe is ignored, whether it's on a letter or beside it" {
  // Spacing modifiers and then combining accents. Those from 2e0 to 2e4 are raised letters.
  expect failing(0x2b9, 0x344, c => c is '\u{2e0}'..='\u{2e4}' or key("Sa{c}adu") == key("Saadu"))
    == ""
}

test "a name isn't blank if it has a letter or a digit" {
  expect failing(0, 0x2fff, c => {
    is_visible = unicode.is_letter(c) or unicode.is_digit(c)
    not is_visible or unicode.is_default_ignorable(c) or not key("{c}").is_empty()
  }) == ""
}
