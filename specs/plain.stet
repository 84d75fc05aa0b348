// The plain form, as proofs see it. Characters are their code points.

part of plain

pub spec fn form_spec(text: [u8]) -> [u8] {
  opaque

  with_chars([], utf8_chars(text))
}

pub spec fn phrase_form_spec(phrase: [u8]) -> [u8] { form_spec(phrase + [' ']) }

// What a form becomes when these characters are typed after it.
spec fn with_chars(form: [u8], codes: [Int]) -> [u8] {
  decreases codes.size

  code = codes.first() else return form
  next = if code is 0xae | 0x2122 | 0xa9 {  // Step 1 is for ®, ™ and ©, and for ´.
    with_part(form, 0x20)
  } else if code == 0xb4 {
    form
  } else if code > 0x7f {
    with_parts(form, folded_codes(code))
  } else {
    with_part(form, if 0x41 <= code <= 0x5a { code + 0x20 } else { code })
  }

  with_chars(next, codes[1..])
}

// Steps 2 to 4.
spec fn folded_codes(code: Int) -> [Int] {
  opaque

  forms.apply_mapping(:fold_full, without_ignored(forms.normalize_spec(:nfkd, [code])))
}

spec fn without_ignored(codes: [Int]) -> [Int] { codes.filter(code => not is_ignored(code)) }

spec fn is_ignored(code: Int) -> Bool {
  opaque

  if 0x591 <= code <= 0x5c7 and Char.of(u32(code)) is some(char) {
    return unicode.category(char) == :nonspacing_mark
  }

  0x300 <= code <= 0x36f
    or code == 0x640
    or 0x64b <= code <= 0x65f
    or code == 0x670
    or unicode.is_default_ignorable_spec(code)
}

spec fn with_parts(form: [u8], codes: [Int]) -> [u8] {
  decreases codes.size

  code = codes.first() else return form
  with_parts(with_part(form, code), codes[1..])
}

// Steps 5 and 6.
spec fn with_part(form: [u8], code: Int) -> [u8] {
  opaque

  if not (0 <= code <= 0x10_ffff) { return form }
  char = Char.of(u32(code)) else return form
  if char is '\'' | '‘' | '’' | '\u{2bb}' | '\u{2bc}' | '\u{5f3}' { return form }
  is_in_category_p = unicode.category(char).label[0] == 'P'
  if char.is_space() or (is_in_category_p and char is not ('#' | '%' | '&' | '*' | '@')) {
    return if form.size == 0 or form[form.size - 1] == ' ' { form } else { form + [' '] }
  }

  form + match char {
    'ø' => "o".bytes
    'ł' => "l".bytes
    'đ' | 'ð' => "d".bytes
    'ħ' => "h".bytes
    'ı' => "i".bytes
    'æ' => "ae".bytes
    'œ' => "oe".bytes
    'þ' => "th".bytes
    else => utf8_of(code)
  }
}
