test "a cluster is a stem and endings, with five more bytes for each phrase" {
  phrases = [
    Phrase { bytes: "car", score: 5 },
    Phrase { bytes: "cart", score: 9 },
    Phrase { bytes: "cat", score: 7 },
    Phrase { bytes: "cattle", score: 6 },
  ]

  var writer = Writer {}
  _ = write(edit writer, phrases, [0, 3, 2, 3], [1, 2, 3, 0])
  expect writer.text == concat(["ca", "rt", "t", "ttle", "r"])
  expect writer.bytes[..2] == [4, 0x11]
  expect writer.bytes[2..6] == [0, 0, 1, 0]
  expect writer.bytes[6..10] == [0, 0, 1, 1]
  expect writer.bytes[10..14] == [0, 't', 't', storage.end_key]
  expect writer.bytes[14..] == [2, 0, 4, 2, 5, 1, 9, 4, 10]
}
