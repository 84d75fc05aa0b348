// The plain form of a text, by which loose matching compares a phrase with what was typed. NOTES.md
// lists the five steps that make it.

import unicode

pub fn form_of(text: Str) -> Text {
  var form = ""
  form.reserve(text.size)
  for char in text.chars {
    if char <= '\u{7f}' {
      add(edit form, char.lower_ascii())
    } else {
      for part in folded(char).chars { add(edit form, part) }
    }
  }

  form
}

// Steps 1 to 3. Decomposing a whole text would reorder its marks, and then the form of what has
// been typed so far might not begin that of the phrase.
fn folded(char: Char) -> Text {
  var bare = ""
  for part in unicode.nfkd("{char}").chars {
    if part is not '\u{300}'..='\u{36f}' { bare.push_char(part) }
  }

  unicode.fold_full(bare)
}

// Steps 4 and 5, for a character that has been through the others.
inline fn add(edit form: Text, char: Char) {
  match char {
    'ø' => form.add("o")
    'ł' => form.add("l")
    'đ' | 'ð' => form.add("d")
    'ı' => form.add("i")
    'æ' => form.add("ae")
    'œ' => form.add("oe")
    'þ' => form.add("th")
    '\'' | '‘' | '’' => {}
    _ if is_separator(char) => if not form.is_empty() and not form.ends_with(" ") { form.add(" ") }
    else => form.push_char(char)
  }
}

inline fn is_separator(char: Char) -> Bool {
  char.is_space() or char is '-' | '–' | '—' | '.' | ',' | ':' | '/' | '(' | ')' | '[' | ']'
}
