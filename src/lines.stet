// Steps through a file's lines, a buffer at a time. `each_line` won't do, because a proof can't
// follow it.
import io
import system
import ./trace_format { lines_of }

const byte_order_mark: [u8] = [0xef, 0xbb, 0xbf]

// The current line is at the start of the input's buffer.
pub type Lines {
  input: io.Reader,
  pub readonly number: Int = 0,  // It's 0 until the first `advance`.
  size: Size = 0,
  size_with_ending: Size = 0,
  is_last: Bool = false,
}
  claim @input.end == system.no_limit
  claim @size <= @size_with_ending <= @input.buffered().size

pub spec fn Lines.name(self) -> [u8] { @input.name }

// The lines after the current one, if the file has these contents.
pub spec fn Lines.unread(self, contents: [u8]) -> [List<u8>] {
  if @is_last { [] } else { lines_from(contents, @input.position() + @size_with_ending) }
}

pub fn Lines.new(file: io.File) -> Lines {
  claim if succeeds { result.name() == file.name and result.number == 0 }
  claim every contents: List<u8> {
    if succeeds and io.holds(file.name, contents) { result.unread(contents) == lines_of(contents) }
  }

  var input = file.reader()
  _ = input.fill(byte_order_mark.size)
  if input.buffered().starts_with(byte_order_mark) { input.skip(byte_order_mark.size) }

  Lines { input }
}

// Returns the line without its LF.
pub fn Lines.current(self) -> [u8] { @input.buffered()[..@size] }

// Moves to the next line, and returns false if there's none.
pub fn Lines.advance(edit self) -> Bool {
  claim @name() == (old self).name()
  claim if succeeds and result { @number == old @number + 1 }
  claim every contents: List<u8> {
    if succeeds and io.holds(@input.name, contents) {
      (old self).unread(contents) == if result { [@current()] + @unread(contents) } else { [] }
        and (result or @unread(contents).size == 0)
    }
  }

  if @is_last { return false }
  @input.skip(@size_with_ending)
  (@size, @size_with_ending) = (0, 0)  // So there's no current line if the read fails.

  (@size, @is_last) = buffer_line(edit @input)
  @size_with_ending = if @is_last { @size } else { @size + 1 }
  @number += 1
  true
}

// Reads until the buffer has a whole line. Returns its size, and whether it ends the file.
fn buffer_line(edit input: io.Reader) -> (Size, Bool) {
  proved require input.end == system.no_limit
  claim input.name == old input.name and input.end == old input.end
  claim input.position() == old input.position()
  claim if succeeds {
    result.0 < input.buffered().size or (result.1 and result.0 == input.buffered().size)
  }

  claim every contents: List<u8> {
    if succeeds and io.holds(input.name, contents) {
      lines_from(contents, input.position())
        == [input.buffered()[..result.0]]
          + if result.1 { [] } else { lines_from(contents, input.position() + result.0 + 1) }
    }
  }

  var searched: Size = 0  // This much of the line is known to have no LF.
  loop {
    invariant input.name == old input.name and input.end == old input.end
    invariant input.position() == old input.position()
    invariant searched <= input.buffered().size
    invariant every i in 0..searched { input.buffered()[i] != '\n' }

    is_last = input.fill(searched + 1) == searched
    searched += input.buffered()[searched..].find_or_end('\n')
    if is_last or searched < input.buffered().size { return (searched, is_last) }
  }
}

spec fn lines_from(contents: [u8], position: Int) -> [List<u8>] {
  (if 0 <= position <= contents.size { contents[position..] } else { [] }).parts('\n')
}
