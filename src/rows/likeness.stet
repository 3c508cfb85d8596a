// When two of the catalog's names count as one.
import unicode

// Names have the same key if they differ only in case, spacing, accents on Latin letters, the shape
// of an apostrophe, or invisible characters. It's empty if nothing in the name is visible.
pub fn key_of(name: Str) -> Text {
  var visible = ""
  for c in name.chars {
    if not is_unseen(c) { visible.push_char(c) }
  }

  // In other scripts a mark often makes a different letter, as in й and が.
  var key = "", is_on_latin = false
  for c in unicode.nfd(unicode.name_key(visible)).chars {
    if unicode.mark_category(c) is none {
      is_on_latin = unicode.script(c) is :latin
      key.push_char(plain(c))
    } else if not is_on_latin {
      key.push_char(c)
    }
  }

  key
}

// U+2800 is the Braille pattern with no dots.
fn is_unseen(c: Char) -> Bool {
  c.is_space()
    or unicode.is_default_ignorable(c)
    or unicode.category(c) is :control | :format
    or c == '\u{2800}'
}

// Unicode doesn't split these letters into a plain one and a mark.
table plain(c: Char) -> Char {
  '‘' or '’' or '‛' or 'ʼ' => '\''
  'đ'                      => 'd'
  'ħ'                      => 'h'
  'ı'                      => 'i'
  'ł' or 'ŀ'               => 'l'
  'ø'                      => 'o'
  'ŧ'                      => 't'
  else                     => c
}

expect key_of(" L’ORÉAL\u{200b} Paris") == "l'orealparis"
