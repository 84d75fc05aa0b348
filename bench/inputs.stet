// What both benchmarks start from: their arguments, and a made-up log of searches.
import completions { Entry }
import random

pub data BadCount {}

BadCount is Shown {
  fn text(self) -> Text { "a number of phrases or searches has to be 1 or more" }
}

// The count at this position on the command line, or the usual one if it's left out.
pub fn count_argument(position: Size, usual: Int) -> Int {
  args = Env.args()
  argument = args.get(position) else return usual
  count = argument.to_int() else fail BadCount {}
  if count < 1 { fail BadCount {} }
  count
}

// A rank below the limit, by Zipf's law: the tenth comes up a tenth as often as the first.
pub fn zipf(edit rng: random.Rng, limit: Int) -> Int {
  F64(limit + 1).pow(rng.float()).to_int_clamped(1, limit) - 1
}

// Common words are shorter, and a few of the rest have a letter outside ASCII.
fn made_up_word(edit rng: random.Rng, rank: Int) -> Text {
  letters = "etaoinshrdlcumwfgypbvkjxqz"
  size = if rank < 100 { rng.between(2, 6) } else { rng.between(3, 9) }
  var word = List.filled_by(size, _ => Char(letters[rng.below(rng.below(26) + 1)]))
  if rank >= 100 and rng.below(40) == 0 {
    word[rng.below(size)] = "éèüñßøжя東京".char_list()[rng.below(10)]
  }

  Text.from_chars(word)
}

// The phrases of a log, with the most popular first.
pub fn made_up_log(edit rng: random.Rng, count: Int) -> List<Entry> {
  words = List.filled_by(200_000, rank => made_up_word(edit rng, rank))
  var phrases = Set<Text>()
  while phrases.size < count {
    phrases.put(
      List.filled_by(rng.between(1, 5), _ => words[zipf(edit rng, words.size)][..]).join(" ")
    )
  }

  List.filled_by(count, rank => Entry { phrase: phrases.key_at(rank), score: count / (rank + 1) })
}
