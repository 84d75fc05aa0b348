import ./slow_model

test form_of {
  "São Paulo"                       => "sao paulo"
  "Cafe\u{301} CAF\u{c9}"           => "cafe cafe"
  "ﬁ ① Ｎｏ. ™"                     => "fi 1 no "
  "Straße STRAẞE"                   => "strasse strasse"
  "ΟΔΌΣ οδός"                       => "οδοσ οδοσ"
  "İı ØøǾ Łł ĐđÐð ÆæǼ Œœ Þþ"        => "ii ooo ll dddd aeaeae oeoe thth"
  "'o‘a’＇s"                        => "oas"
  "a-b–c—d.e,f:g/h(i)j[k]l"         => "a b c d e f g h i j k l"
  "a\t\n\u{85}\u{2028}　b"          => "a b"
  "  new -y"                        => "new y"
  "new, "                           => "new "
  "' a ' \u{301} b"                 => "a b"
  "...…"                            => ""
  "C++ C# a_b&\"c\"\u{0}"           => "c++ c# a b& c \u{0}"
  "ħə\u{2bb}\u{2010}\u{200b}"       => "hə "
  "Ħℏ a\u{2bb}b\u{2bc}c ŉ"          => "hh abc n"
  "“a”b\u{ff02}c\u{2010}d\u{2011}e" => "a b c d e"
  "Ə„«»\u{2bd}\u{2012}"             => "ə \u{2bd} "
  "a®b™c©d O\u{b4}B ג\u{5f3}ו"      => "a b c d ob גו"
  "#%&*@ ＃＠ $+<=>^`|~"            => "#%&*@ #@ $+<=>^`|~"
}

// The accents go before case is folded, which would turn U+0345 into a letter.
expect form_of("ᾳ\u{2ff}\u{300}\u{36f}\u{371}") == "α\u{2ff}\u{371}"

// Other marks stay, and in the order that they were typed, which here isn't Unicode's.
expect form_of("が\u{e48}\u{e38}") == "か\u{3099}\u{e48}\u{e38}"

test "every character has the form that the six steps give" {
  start = 0x1000 * each(0..0x110)
  for code in start..start + 0x1000 {
    char = Char.of(u32(code)) else continue
    text = "{char}a{char}{char}"
    expect form_of(text) == slow_model.plain_form(text)
  }
}

test "any text has the form that the six steps give, and typing more only extends it" (
  typed: Text,
  more: Text,
) {
  expect form_of(typed + more) == slow_model.plain_form(typed + more)
  expect form_of(typed + more).starts_with(form_of(typed))
}
