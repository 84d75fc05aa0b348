// The package's answers, as slowly and simply as SPEC.md and NOTES.md word them. It shares no code
// with the package.
import unicode
import ./completions { Entry }

// What SPEC.md asks for, in its own words: sort every matching phrase.
pub fn exact_suggestions(entries: [Entry], prefix: Str) -> List<Entry> {
  var matches = entries.filter(entry => entry.phrase.starts_with(prefix))
  matches.sort_with((a, b) => {
    if a.score != b.score { a.score > b.score } else { a.phrase.char_list() < b.phrase.char_list() }
  })

  matches
}

const replacements = [
  ("ø", "o"),
  ("ł", "l"),
  ("đ", "d"),
  ("ð", "d"),
  ("ħ", "h"),
  ("ı", "i"),
  ("æ", "ae"),
  ("œ", "oe"),
  ("þ", "th"),
  ("'", ""),
  ("‘", ""),
  ("’", ""),
  ("\u{2bb}", ""),
  ("\u{2bc}", ""),
  ("\u{5f3}", ""),
]

// Step 3.
fn is_dropped(char: Char) -> Bool {
  code = Int(char)
  0x300 <= code <= 0x36f
    or code == 0x640
    or 0x64b <= code <= 0x65f
    or code == 0x670
    or (0x591 <= code <= 0x5c7 and unicode.category(char).label == "Mn")
    or unicode.is_default_ignorable(char)
}

pub fn plain_form(text: Str) -> Text {
  prepared = text.replace("®", " ").replace("™", " ").replace("©", " ").replace("\u{b4}", "")
  decomposed = prepared.char_list().map(char => unicode.nfkd("{char}")).join("")
  bare = Text.from_chars(decomposed.char_list().filter(char => not is_dropped(char)))
  var form = unicode.fold_full(bare)
  for (letter, replacement) in replacements { form = form.replace(letter, replacement) }
  form = Text.from_chars(form.char_list().map(char => {
    is_punctuation = unicode.category(char).label.starts_with("P")
    if char.is_space() or (is_punctuation and not "#%&*@".contains("{char}")) { ' ' } else { char }
  }))

  while form.contains("  ") { form = form.replace("  ", " ") }
  form.trim_prefix(" ")
}

pub fn is_match(phrase: Str, typed: Str) -> Bool {
  (words, wanted) = (plain_form(phrase + " ").split(' ').list(), plain_form(typed))
  for first in 0..min(16, words.size) {
    if words[first..].join(" ").starts_with(wanted) { return true }
  }

  false
}

pub fn loose_suggestions(entries: [Entry], typed: Str) -> List<Entry> {
  entries
    .filter(entry => is_match(entry.phrase, typed))
    .sorted_by(entry => (-i128(entry.score), entry.phrase.char_list()))
}

// `usual` is the list that there would be with no recent searches, and `matches` are those that
// match.
pub fn recent_first(matches: [Entry], usual: [Entry], hidden: [Text]) -> List<Entry> {
  var shown = List<Entry>()
  for entry in matches + usual {
    if not hidden.has(entry.phrase) and not shown.any(above => above.phrase == entry.phrase) {
      shown.push(entry)
    }
  }

  shown
}
