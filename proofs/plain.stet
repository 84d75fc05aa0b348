// Lemmas about the plain form.

part of plain

proof fn parts_extend_a_form(form: [u8], codes: [Int]) {
  decreases codes.size

  claim form.is_prefix_of(with_parts(form, codes))
  claim with_parts(form, codes).has('/') == form.has('/')

  if codes.size > 0 { parts_extend_a_form(with_part(form, codes[0]), codes[1..]) }
}

proof fn chars_extend_a_form(form: [u8], codes: [Int]) {
  decreases codes.size

  claim form.is_prefix_of(with_chars(form, codes))
  claim with_chars(form, codes).has('/') == form.has('/')

  if codes.size > 0 {
    code = codes[0]
    parts_extend_a_form(form, folded_codes(code))
    chars_extend_a_form(with_chars(form, [code]), codes[1..])
  }
}

proof fn chars_are_taken_in_turn(form: [u8], first: [Int], rest: [Int]) {
  decreases first.size

  claim with_chars(form, first + rest) == with_chars(with_chars(form, first), rest)

  if first.size > 0 {
    chars_are_taken_in_turn(with_chars(form, [first[0]]), first[1..], rest)
  }
}

pub proof fn a_form_has_no_slash(text: [u8]) {
  claim not form_spec(text).has('/')

  chars_extend_a_form([], utf8_chars(text))
}

pub proof fn typing_extends_a_form(typed: [u8], longer: [u8]) {
  require is_utf8(typed), typed.is_prefix_of(longer)

  claim form_spec(typed).is_prefix_of(form_spec(longer))

  more = longer[typed.size..]
  prove longer == typed + more
  chars_are_taken_in_turn([], utf8_chars(typed), utf8_chars(more))
  chars_extend_a_form(form_spec(typed), utf8_chars(more))
}
