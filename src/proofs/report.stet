// Why padding leaves a row's numbers as they are, and apart.
part of report

spec fn is_word(text: [u8]) -> Bool {
  text.size > 0 and every byte in text { byte > ' ' }
}

// Whether the text is empty or starts with a space, so that it can't run into a word before it.
spec fn stands_apart(text: [u8]) -> Bool { text.size == 0 or text[0] == ' ' }

proof fn first_word(gap: [u8], word: [u8], rest: [u8]) {
  require (every byte in gap { byte == ' ' }), is_word(word), stands_apart(rest)
  claim (gap + word + rest).word_list() == [word] + rest.word_list()
}

spec fn column(word: [u8], width: Int) -> [u8] { "  " + word.pad_start(width, ' ') }

proof fn first_column(word: [u8], width: Int, rest: [u8]) {
  require is_word(word), stands_apart(rest)
  claim (column(word, width) + rest).word_list() == [word] + rest.word_list()
  claim stands_apart(column(word, width) + rest)

  gap = "  " + repeated_byte(' ', width - word.char_count())
  first_word(gap, word, rest)  // The padding only widens the gap.
}

proof fn words_of_row(cells: [Text; 3], widths: [Int; 3], last: [u8]) {
  require is_word(cells[0]), is_word(cells[1]), is_word(cells[2]), is_word(last)
  claim (
    column(cells[0], widths[0])
      + column(cells[1], widths[1])
      + column(cells[2], widths[2])
      + "  "
      + last
  ).word_list() == [cells[0].bytes, cells[1].bytes, cells[2].bytes, last]

  from_last = "  " + last
  from_third = column(cells[2], widths[2]) + from_last
  from_second = column(cells[1], widths[1]) + from_third
  first_word("  ", last, [])
  first_column(cells[2], widths[2], from_last)
  first_column(cells[1], widths[1], from_third)
  first_column(cells[0], widths[0], from_second)
}
