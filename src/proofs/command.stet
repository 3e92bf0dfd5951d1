// Why a line with a rate on it is never taken to be blank.
part of command

proof fn digit_is_not_blank(line: Str, at: Int) {
  require 0 <= at < line.size and '0' <= line[at] <= '9'
  claim not line.is_blank()

  utf8_chars_cut(line, at)
}

proof fn rate_is_not_blank(line: Str, rate: Int, name: [u8]) {
  claim if asks_for(line, rate, name) { not line.is_blank() }

  if asks_for(line, rate, name) { digit_is_not_blank(line, line.bytes.skip(0, spaces)) }
}
