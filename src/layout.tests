fn wrapped(text: Str) -> List<u8> {
  letters = spell(text) else panic("the tests only use letters")
  wrap(letters).map(letter => u8(letter))
}

test "a word that doesn't fit goes on the next line" {
  expect wrapped("death is  nothing to us") == "DEATH IS     NOTHING TO   US".bytes
}

test "a word that's longer than a line runs on" {
  expect wrapped("an incomprehensible word") == "AN           INCOMPREHENSIBLE WORD".bytes
}

test "only letters and white space can be spelled" {
  expect spell(each("a.", "1", "é", "?")) is none
  expect spell(" \n") == []
}

test "unwrapping gives back the words" (lengths: List<u8>) {
  text = lengths.map(length => "W".repeat(1 + length % 30)).join(" ")
  expect unwrap(wrapped(text)) == text
}

test "every line has blank rows above and below it" {
  expect line_tops(min_slices - 1) == []
  expect line_tops(min_slices) == [8]
  expect line_tops(48) == [8, 26]
  for slices in 0..200 {
    expect line_tops(slices).all(top => 8 <= top <= slices - letter_height - 8)
  }
}
