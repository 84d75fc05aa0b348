// What each kind of character means to a loose search: first examples, and then all of Unicode.
import unicode
import ./completions { Trie }
import ./helpers { entries_of, finds, found, loose_trie }

test "loose matching ignores accents, and suggests a phrase as it was listed" {
  cafes = [("Caf\u{e9}", 5), ("Cafe\u{301}", 4)]
  trie = loose_trie(cafes + [("Straße", 3), ("Łódź", 2), ("İstanbul", 1)])
  expect trie.complete(each("cafe", "CAFÉ")).list() == entries_of(cafes)
  expect found(trie, "strass") == ["Straße"]
  expect found(trie, "lodz") == ["Łódź"]
  expect found(trie, each("ist", "ıst")) == ["İstanbul"]
}

test "loose matching sees through ħ, the ʻokina, double quotes and Unicode's hyphen, but not ə" {
  (hawaii, denis) = ("Hawai\u{2bb}i", "Saint\u{2010}Denis")
  trie = loose_trie([("Xagħra", 5), (hawaii, 4), ("Hotel “Europa”", 3), (denis, 2), ("Şəmkir", 1)])
  for typed in ["xaghra", "XAGĦRA"] { expect found(trie, typed) == ["Xagħra"] }
  for typed in ["hawaii", "hawai'i", "hawai\u{2bc}i"] { expect found(trie, typed) == [hawaii] }
  for typed in ["europa", `hotel "e`] { expect found(trie, typed) == ["Hotel “Europa”"] }
  for typed in ["denis", "saint-d"] { expect found(trie, typed) == [denis] }
  expect found(trie, "səm") == ["Şəmkir"]
  expect found(trie, "semkir").is_empty()
}

test "loose matching takes punctuation as a space, drops an apostrophe, and keeps + and #" {
  trie = loose_trie([("St. Louis", 4), ("Macy’s", 3), ("C++", 2), ("C#", 1), ("...", 0)])
  expect found(trie, "st l") == ["St. Louis"]
  expect found(trie, each("macys", "macy's")) == ["Macy’s"]
  expect found(trie, "c") == ["C++", "C#"]
  expect found(trie, "c+") == ["C++"]
  expect found(trie, each("", "-")) == ["St. Louis", "Macy’s", "C++", "C#", "..."]
}

test "punctuation doesn't hide a word" {
  pairs = [
    ("Hotel „Adler“", 9),
    ("Café «Flore»", 8),
    ("¿Qué pasa?", 7),
    ("Yahoo! Mail", 6),
    ("Paris;Texas", 5),
    ("東京、大阪", 4),
    ("ニュー・ヨーク", 3),
  ]

  trie = loose_trie(pairs)
  for typed in ["adler", "hotel a"] { expect found(trie, typed) == ["Hotel „Adler“"] }
  expect found(trie, "flore") == ["Café «Flore»"]
  expect found(trie, "que") == ["¿Qué pasa?"]
  for typed in ["yahoo m", "yahoo!"] { expect found(trie, typed) == ["Yahoo! Mail"] }
  expect found(trie, "texas") == ["Paris;Texas"]
  expect found(trie, "大阪") == ["東京、大阪"]
  expect found(trie, "ヨーク") == ["ニュー・ヨーク"]
  expect trie.complete("?").list() == entries_of(pairs)
}

test "a trademark sign is a space and an acute accent an apostrophe, but # and & stay" {
  trie = loose_trie([
    ("Nike® Air", 7),
    ("Nike™ Air", 6),
    ("O\u{b4}Brien", 5),
    ("C#", 4),
    ("C major", 3),
    ("AT&T", 2),
    ("Côte d’Ivoire", 1),
  ])

  expect found(trie, "nike a") == ["Nike® Air", "Nike™ Air"]
  for typed in ["obrien", "o'b"] { expect found(trie, typed) == ["O\u{b4}Brien"] }
  expect found(trie, "c#") == ["C#"]
  expect found(trie, "c ") == ["C major"]
  expect found(trie, "at&") == ["AT&T"]
  for typed in ["niket", "t", "brien", "ivoire"] { expect found(trie, typed).is_empty() }
}

test "a symbol doesn't start a word" {
  trie = loose_trie([("$5 meals", 3), ("salt+pepper", 2), ("pizza🍕party", 1)])
  for typed in ["$5", "meals"] { expect found(trie, typed) == ["$5 meals"] }
  expect found(trie, "salt+p") == ["salt+pepper"]
  expect found(trie, "pizza🍕") == ["pizza🍕party"]
  for typed in ["5", "pepper", "party"] { expect found(trie, typed).is_empty() }
}

test "Arabic and Hebrew marks needn't be typed" {
  trie = loose_trie([("أحمد", 5), ("مُحَمَّد", 4), ("שָׁלוֹם", 3), ("ג\u{5f3}ורג\u{5f3}", 2)])
  for typed in ["احمد", "أح"] { expect found(trie, typed) == ["أحمد"] }
  for typed in ["محمد", "مح\u{640}مد"] { expect found(trie, typed) == ["مُحَمَّد"] }
  expect found(trie, "שלום") == ["שָׁלוֹם"]
  expect found(trie, "ג'ו") == ["ג\u{5f3}ורג\u{5f3}"]
}

test "invisible characters don't stop a match, or start a word" {
  pairs = [("\u{feff}Paris", 3), ("Paris", 2), ("Wasch\u{ad}maschine", 1)]
  (trie, entries) = (loose_trie(pairs), entries_of(pairs))
  expect trie.size == 3
  for typed in ["par", "\u{200e}par"] { expect trie.complete(typed).list() == entries[..2] }
  expect found(trie, "par", ["Paris"]) == ["\u{feff}Paris"]
  expect found(trie, "waschm") == ["Wasch\u{ad}maschine"]
  expect found(trie, "maschine").is_empty()
  expect trie.complete("\u{200b}").list() == entries
}

test "loose matching has the limits that the introduction gives" {
  trie = loose_trie([("Côte d’Ivoire", 3), ("U.S.A.", 2), ("하나", 1)])
  expect found(trie, each("ivoire", "usa", "한")).is_empty()
  expect found(trie, "divoire") == ["Côte d’Ivoire"]
  expect found(trie, "u.s.a") == ["U.S.A."]
  expect found(trie, "하") == ["하나"]
}

test "an underscore, the Catalan middle dot and the Hebrew gershayim split words" {
  trie = loose_trie([("snake_case", 3), ("Col\u{b7}legi", 2), ("צה\u{5f4}ל", 1)])
  expect found(trie, "case") == ["snake_case"]
  expect found(trie, "legi") == ["Col\u{b7}legi"]
  expect found(trie, "צה\"ל") == ["צה\u{5f4}ל"]
  for typed in ["snakecase", "collegi", "צהל"] { expect found(trie, typed).is_empty() }
}

// Every character that has a Unicode property, such as a general category.
fn chars_with(property: Str) -> List<Char> {
  var chars = List<Char>()
  for range in (unicode.property_ranges(property) else panic("no such property")).chunks(2) {
    for code in range[0]..=range[1] { chars.push(Char.of(u32(code)) else continue) }
  }

  chars
}

test "no punctuation hides a word or has to be typed, apart from # % & * @" {
  for char in chars_with("Punctuation") + "®™©\u{b4}".char_list() {
    phrase = "one{char}two"
    stays = "#%&*@".contains(unicode.nfkd("{char}"))
    is_apostrophe = "'＇‘’\u{5f3}\u{b4}".contains("{char}")
    is_space = not stays and not is_apostrophe
    expect finds("two", phrase) == is_space and finds("one two", phrase) == is_space
    expect finds("onetwo", phrase) == is_apostrophe
    expect finds("one{char}t", phrase) and finds("one{char}t", "one two") == is_space
  }
}

// Whether a character inside a word makes no difference, in a phrase or in what's typed.
fn is_ignored(char: Char) -> Bool {
  marked = "one{char}two"
  finds("onetwo", marked) and finds(marked, "onetwo") and not finds("two", marked)
}

test "of all Unicode's marks, the accents and Arabic and Hebrew vowels needn't be typed" {
  for char in chars_with("Mark") + ['\u{640}'] {
    is_accent = char is '\u{300}'..='\u{36f}'
    is_hebrew = char is '\u{591}'..='\u{5c7}'
    is_arabic = char is '\u{640}' | '\u{64b}'..='\u{65f}' | '\u{670}'
    is_invisible = unicode.is_default_ignorable(char)  // Such as a variation selector.
    expect is_ignored(char) == (is_accent or is_hebrew or is_arabic or is_invisible)
  }
}

test "no invisible character stops a match or starts a word, wherever it is" {
  for char in chars_with("Default_Ignorable_Code_Point") {
    everywhere = "{char}o{char}ne{char} {char} two{char}"
    expect is_ignored(char) and finds("one two ", everywhere) and finds(everywhere, "one two")
  }
}
