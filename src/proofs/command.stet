// Why a line with a question on it is never taken to be blank.
part of command

proof fn character_is_not_blank(line: Str, at: Int) {
  require 0 <= at < line.size and '!' <= line[at] <= '~'
  claim not line.is_blank()

  utf8_chars_cut(line, at)
}

proof fn question_is_not_blank(line: Str, question: Question, name: [u8]) {
  claim if asks_for(line, question, name) { not line.is_blank() }

  if asks_for(line, question, name) { character_is_not_blank(line, line.bytes.skip(0, spaces)) }
}
