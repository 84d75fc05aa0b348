// The plain form of a text, by which loose matching compares a phrase with what was typed. NOTES.md
// lists the six steps that make it.

part specs/plain, proofs/plain

import unicode
import unicode/forms

pub fn form_of(text: Str) -> Text {
  claim result.bytes == form_spec(text.bytes)

  var form = ""
  form.reserve(text.size + 1)  // A phrase's form gets a space too.
  for char in text.chars {
    invariant with_chars(form.bytes, utf8_chars(_rest)) == with_chars([], utf8_chars(text.bytes))

    match char {
      // Steps 1 to 4 only lower the case of an ASCII character.
      _ if char <= '\u{7f}' => add(edit form, char.lower_ascii())

      // Step 1 is first because decomposing would turn ™ into letters, and ´ into a space.
      '®' | '™' | '©' => add(edit form, ' ')
      '\u{b4}' => {}
      else => add_all(edit form, folded(char))
    }
  }

  form
}

// A phrase is matched as if it ended with a space, so that typing one after it doesn't lose it.
pub fn form_of_phrase(phrase: Str) -> Text {
  claim result.bytes == phrase_form_spec(phrase.bytes)

  var form = form_of(phrase)
  add(edit form, ' ')
  proof chars_are_taken_in_turn([], utf8_chars(phrase.bytes), [0x20])
  form
}

// Steps 2 to 4. Decomposing a whole text would reorder its marks, and then the form of what has
// been typed so far might not begin that of the phrase.
fn folded(char: Char) -> Text {
  claim utf8_chars(result.bytes) == folded_codes(Int(char))

  var bare = ""
  decomposed = unicode.nfkd("{char}")
  proof utf8_one(Int(char))
  proof forms.form_matches_spec(:nfkd, utf8_of(Int(char)))
  for part in decomposed.chars {
    invariant utf8_chars(bare.bytes) + without_ignored(utf8_chars(_rest))
      == without_ignored(utf8_chars(decomposed.bytes))

    proof utf8_push(bare.bytes, Int(part))
    if not is_dropped(part) { bare.push_char(part) }
  }

  proof forms.mapping_matches_utf8(:fold_full, bare.bytes)
  unicode.fold_full(bare)
}

// Step 3.
inline fn is_dropped(char: Char) -> Bool {
  claim result == is_ignored(Int(char))

  match char {
    '\u{300}'..='\u{36f}' => true  // Accents.
    '\u{591}'..='\u{5c7}' => unicode.category(char) == :nonspacing_mark  // Hebrew's marks.
    '\u{640}' | '\u{64b}'..='\u{65f}' | '\u{670}' => true  // Arabic's, and its tatweel.
    else => unicode.is_default_ignorable(char)
  }
}

fn add_all(edit form: Text, parts: Str) {
  claim form.bytes == with_parts((old form).bytes, utf8_chars(parts.bytes))

  for part in parts.chars {
    invariant with_parts(form.bytes, utf8_chars(_rest))
      == with_parts((old form).bytes, utf8_chars(parts.bytes))

    add(edit form, part)
  }
}

// Steps 5 and 6, for a character that has been through the others.
inline fn add(edit form: Text, char: Char) {
  claim form.bytes == with_part((old form).bytes, Int(char))

  match char {
    'a'..='z' | '0'..='9' => form.push_char(char)  // Most are these, so they skip the other tests.
    'ø' => form.add("o")
    'ł' => form.add("l")
    'đ' | 'ð' => form.add("d")
    'ħ' => form.add("h")
    'ı' => form.add("i")
    'æ' => form.add("ae")
    'œ' => form.add("oe")
    'þ' => form.add("th")
    '\'' | '‘' | '’' | '\u{2bb}' | '\u{2bc}' | '\u{5f3}' => {}
    _ if is_separator(char) => if not form.is_empty() and not form.ends_with(" ") { form.add(" ") }
    else => form.push_char(char)
  }
}

inline fn is_separator(char: Char) -> Bool {
  char.is_space() or (is_punctuation(char) and char is not ('#' | '%' | '&' | '*' | '@'))
}

// Unicode's category P.
inline fn is_punctuation(char: Char) -> Bool {
  unicode.category(char) is :connector_punctuation | :dash_punctuation | :open_punctuation
    | :close_punctuation | :initial_punctuation | :final_punctuation | :other_punctuation
}
