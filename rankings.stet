// Every phrase as it was listed, in the order in which they're suggested. A phrase's place in that
// order is its *rank*, and the best has rank 0.

import ./completions { Entry }
import ./paths { Phrase }
import ./sorting { Duplicate }
import ./specs/model { Item }
import ./storage

// Where a phrase ends in the text, which is where the next one starts.
type Row { end: Size, score: Int }

const row_size = 16

pub type Ranking { rows: List<Row>, text: Text }

pub fn Ranking.of(entries: [Entry]) -> Ranking fails Duplicate {
  listed = entries.map(entry => Phrase { bytes: entry.phrase.bytes, score: entry.score })
  phrases = sorting.alphabetize(listed).phrases
  var order = List<u64>(), rows = List<Row>(), text = List<u8>()
  sorting.rank(phrases, edit order)
  rows.reserve(phrases.size)
  text.reserve(phrases.sum(phrase => phrase.bytes.size))
  for index in order {
    text.extend(phrases[index].bytes)
    rows.push(Row { end: text.size, score: phrases[index].score })
  }

  Ranking { rows, text: text.into_text() else panic("it's made of whole phrases") }
}

pub inline fn Ranking.count(self) -> Size { @rows.size }

pub inline fn Ranking.entry(self, rank: Size) -> Entry {
  claim model.item_of(result) == @item(rank)

  start = if rank == 0 { 0 } else { @rows[rank - 1].end }
  Entry { phrase: @text[start..@rows[rank].end], score: @rows[rank].score }
}

pub spec fn Ranking.item(self, rank: Int) -> Item {
  opaque

  row = @rows.get(rank) else return Item { phrase: [], score: 0 }
  start = @rows.get(rank - 1)?.end else 0
  Item { phrase: storage.bytes_at(@text.bytes, start, row.end - start), score: row.score }
}

pub spec fn Ranking.is_best_first(self) -> Bool {
  every rank in 0..@count() {
    every better in 0..rank { @item(better).comes_before(@item(rank)) }
  }
}

pub fn Ranking.size_in_bytes(self) -> Size { row_size * @rows.size + @text.size }
