// The proof of spacing takes `key` as given, so these try it on whole ranges of characters.

// Returns those in the range that fail the test.
fn failing(first: u32, last: u32, passes: fn(Char) -> Bool) -> Text {
  var failed = ""
  for code in first..=last {
    c = Char.of(u32(code)) else continue
    if not passes(c) { failed.push_char(c) }
  }

  failed
}

test "no letter's case matters" {
  expect failing(0, 0x1ffff, c => {
    name = "Sa{c}du"
    not unicode.is_letter(c)
      or key(unicode.upper(name)) == key(name) and key(unicode.lower(name)) == key(name)
  }) == ""
}

test "each letter of the European and West African alphabets can be typed on a plain keyboard" {
  // Thorn and kra aren't forms of any other letter.
  expect failing(0xc0, 0x17f, c => c is 'Þ' | 'þ' | 'ĸ' or key("Sa{c}du").bytes.is_ascii()) == ""
  expect key("ƁɓƊɗƉɖƎǝƏəƐɛẸẹƑƒỊịƘƙŊŋṄṅƆɔỌọṢṣỤụƲʋƳƴ") == "bbddddeeeeeeeeffiikknnnnoooossuuvvyy"
}

test "an accent or an apostrophe is ignored, whether it's on a letter or beside it" {
  // Spacing modifiers and then combining accents. Those from 2e0 to 2e4 are raised letters.
  expect failing(0x2b9, 0x344, c => c is '\u{2e0}'..='\u{2e4}' or key("Sa{c}adu") == key("Saadu"))
    == ""
}

test "a name isn't blank if it has a letter or a digit" {
  expect failing(0, 0x2fff, c => {
    is_visible = unicode.is_letter(c) or unicode.is_digit(c)
    not is_visible or unicode.is_default_ignorable(c) or not key("{c}").is_empty()
  }) == ""
}

// ## Marks

fn all_in(category: Str) -> List<Char> {
  ranges = unicode.category_ranges(category) else panic("it's a category")
  var chars = List<Char>()
  for range in ranges.chunks(2) {
    for code in range[0]..=range[1] { chars.push(Char.of(u32(code)) else panic("it's assigned")) }
  }

  chars
}

// Returns a letter and all the marks of each script whose marks are part of its spelling.
fn alphabets() -> List<(Char, List<Char>)> {
  letters = (all_in("Lo") + all_in("Ll")).group_by(c => unicode.script(c))
  var found: List<(Char, List<Char>)> = [('は', ['\u{3099}', '\u{309a}'])]
  for script, marks in all_in("M").group_by(c => unicode.script(c)) {
    if ["Latn", "Grek", "Cyrl", "Arab", "Hebr", "Zyyy"].has(script.label) { continue }
    letter = (letters.get(script) else continue)[0]
    found.push((letter, marks.filter(mark => not unicode.is_default_ignorable(mark))))
  }

  found
}

test "in a script that's spelled with marks, names match just if Unicode says they're equal" {
  expect alphabets().size > 80
  for (letter, marks) in alphabets() {
    names = marks.map(mark => "{letter}{mark}{letter}") + ["{letter}{letter}"]
    for name in names {
      expect names.filter(other => key(other) == key(name))
        == names.filter(other => unicode.nfkd(other) == unicode.nfkd(name))
    }

    for mark in marks {
      expect key("{letter}{mark}{letter}") != key("{letter}{letter}{mark}")
      expect key("DJ {letter}{marks[0]}{mark}") != key("DJ {letter}{marks[0]}")
    }
  }
}

test "accents, spaces, punctuation and symbols are ignored on either side of a mark that counts" {
  extra = each("\u{301}", " ", "-", "ʼ", "।", "♭", "\u{200d}", "\u{fe0f}")
  for (letter, marks) in alphabets() {
    for mark in marks {
      expect key("{letter}{extra}{mark}{extra}") == key("{letter}{mark}")
    }
  }
}

test "no mark counts on a Latin, Greek, Cyrillic, Arabic or Hebrew letter, or on no letter" {
  name = each("Sa", "Σα", "Са", "محمد", "שיר", "सोनू Jr", "दिन 2", "दिन २", "!", "")

  // Greek's small iota is a letter in upper case.
  expect all_in("M").filter(mark => key("{name}{mark}") != key(name)) == ['\u{345}']
}

test "a mark is the same whether it's typed as one character or in parts" {
  expect key("க\u{bca}") == key("க\u{bc6}\u{bbe}") and key("\u{95b}") == key("ज\u{93c}")
  expect key("ガ") == key(each("カ\u{3099}", "ｶﾞ"))
}
