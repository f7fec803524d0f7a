// The names that people type, and how to tell when two of them mean the same.
import text_search
import unicode

pub type Name = Text
  where it.char_count() <= 200 and not key(it).is_empty(),
    "must have 1 to 200 characters, and not be blank"

pub type Language = Text
  where 2 <= it.size <= 40 and it.bytes.all(b => b is 'a'..='z' | '-'),
    "must be 2 to 40 lower-case letters or hyphens, such as yoruba"

// Returns a key that ignores case, spaces and accents, since Aṣa is often typed as Asa, and Wizkid
// as Wiz Kid. It ignores punctuation too, unless that's all there is to the name. It keeps marks
// that are part of the spelling, such as the vowel signs of सोनू and सोना.
pub fn key(name: Str) -> Text {
  var letters = "", symbols = ""
  var base: Char = ' '  // The latest letter or digit.
  for c in unicode.fold_full(unicode.nfkd(name)).chars {
    if unicode.is_default_ignorable(c) { continue }
    if is_punctuation(c) {
      symbols.push_char(c)
    } else if unicode.is_letter(c) or unicode.is_digit(c) {
      letters.push_char(c)
      base = c
    } else if is_spelling_mark(c, after: base) {
      letters.push_char(c)
    }
  }

  // Letters such as ø, ǝ and Hausa's ɗ have no accent to drop, but are also typed as plain ones.
  if letters.is_empty() { symbols } else { text_search.fold(letters) }
}

// Claims take how names are matched from `key`, which is only tested.
pub spec fn key_of(name: Text) -> [u8] {
  opaque
  if key(name) returns found { return found }
  []
}

// Unicode counts some apostrophes and tone marks as letters, including the ʼ of Hausa's ʼy, and
// also the stroke that stretches an Arabic word.
fn is_punctuation(c: Char) -> Bool {
  unicode.is_punctuation_or_symbol(c) or c is '\u{2b9}'..='\u{2ff}' | 'ꞌ' | '\u{640}'
}

fn is_spelling_mark(c: Char, after: Char) -> Bool {
  if not is_spelled_with_marks(after) or not unicode.is_letter(after) { return false }

  // Japanese's two voicing marks have no script of their own, since both kinds of kana use them.
  if c is '\u{3099}' | '\u{309a}' { return true }
  is_spelled_with_marks(c) and unicode.category(c) is :nonspacing_mark | :spacing_mark
}

// Whether c's script is one whose marks can't be left out. Characters that scripts share, such as
// accents, are `common` or `inherited`.
fn is_spelled_with_marks(c: Char) -> Bool {
  unicode.script(c) is not :latin | :greek | :cyrillic | :arabic | :hebrew | :common | :inherited
}

expect key("Aṣa") == key(" ASA ") and key("Adékúnlé Gold") == key("adekunle  gold")
expect key("D'banj") == key("D’Banj") and key("Wiz Kid") == key("Wiz\u{200b}kid")
expect key("Ɗan Maraya") == key("Dan Maraya")
expect key("Ɓarawo Ƙarami") == key("Barawo Karami")
expect key(each("Ƴar Gata", "ʼYar Gata", "'Yar Gata")) == key("Yar Gata")
expect key(each("Saʼadu", "Saʻadu", "Saʿadu")) == key("Sa'adu") and not key("ʼ").is_empty()
expect key("2Baba") != key("Baba") and key("?") != key("!")
expect key(" \t\u{a0}").is_empty()
