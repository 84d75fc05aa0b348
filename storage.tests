test "fields on both sides of every width read back" {
  power = u64(1) << each(0..64)
  number = each(power - 1, power, power | (power - 1))
  var writer = Writer {}
  writer.put_field(number, width_of(number))
  writer.put_field(0xff, 1)
  expect field(writer.finish().bytes, 0, width_of(number)) == number
}

test "a phrase is spelled the same wherever a piece would end" {
  letter = each("a", "é", "東", "🎉")
  (stem, ending) = ("x".repeat(each(0, 1, 31, 32, 33)), letter.repeat(each(0, 1, 8, 11, 32, 33)))
  var writer = Writer {}
  writer.text.extend(stem + "東京".repeat(9) + ending + letter)
  spelled = writer.finish()
    .spell(Span { start: 0, size: stem.size }, Span { start: stem.size + 54, size: ending.size })

  expect spelled == stem + ending
}

expect whole_characters("a東b", 3) == 1 and whole_characters("a東b", 4) == 4
expect drop_between(Int.max_value(), Int.min_value()) == u64.max_value()
expect score_after(Int.max_value(), u64.max_value()) == Int.min_value()
