test "a cluster is a stem and endings, with six more bytes for each phrase" {
  phrases = [
    Phrase { bytes: "car", score: 5 },
    Phrase { bytes: "cart", score: 9 },
    Phrase { bytes: "cat", score: 7 },
    Phrase { bytes: "cattle", score: 6 },
  ]

  var writer = Writer {}
  _ = write(edit writer, phrases, [0, 3, 2, 3], [1, 2, 3, 0])
  expect writer.text == concat(["ca", "rt", "t", "ttle", "r"])
  expect writer.bytes[..8] == [4, 1, 2, 0, 0, 0, 0, 0]
  expect writer.bytes[8..12] == [0, 0, 1, 0]
  expect writer.bytes[12..16] == [0, 0, 1, 1]
  expect writer.bytes[16..20] == [0, 't', 't', storage.end_key]
  expect writer.bytes[20..30] == [0, 0, 2, 0, 3, 0, 7, 0, 8, 0]
  expect writer.bytes[30..] == [0, 2, 1, 4]
}
