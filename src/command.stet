// What can be typed at the prompt: a rate with an optional trace's name, or a keyword.
import ./rate as rates

pub type Keyword = traces | help | quit

// A rate with no name is for every trace.
pub type Command = blank | keyword(Keyword) | size(rate: u64, name: Text?)

pub type Malformed { pub message: Text }

pub const help = """
  10 Mbit/s        find the smallest burst for each trace at that rate
  10 Mbit/s NAME   the same, for one trace
  traces           list the traces
  help             show this
  quit             leave, as Ctrl-D does
  Units are bit/s, bps and B/s (bytes), each with an optional k, M, G or T (powers of 1000).
  """

// `names` are those of the traces that are loaded.
pub fn parse(line: Str, names: [Text]) -> Command {
  claim if succeeds and result is :size(_, some(name)) { names.has(name) }

  if line.is_blank() { return :blank }
  if Keyword.from_name(line.trim()) is some(keyword) { return :keyword(keyword) }

  fields = split(line)
  if fields.number.is_empty() {
    fail Malformed { message: "type a rate such as 10 Mbit/s, or help" }
  }

  rate = rates.parse(fields.number, fields.unit) catch problem {
    fail Malformed { message: problem.message }
  }

  name = fields.name.trim()
  if name.is_empty() { return :size(rate, none) }
  known = names.first_where(known => known == name)
    else fail Malformed { message: "no trace is named \"{name}\"" }
  :size(rate, known)
}

// The space after the number is optional. The name is the rest of the line, so it can have spaces.
data Fields { number: Str, unit: Str, name: Str }

const spaces = ascii_set_where(byte => byte.is_space())
const ends_number = ascii_set_where(byte => byte.is_space() or byte.is_letter())

fn split(line: Str) -> Fields {
  (number, after_number) = next_field(line.trim_start(), ends_number)
  (unit, name) = next_field(after_number, spaces)
  Fields { number, unit, name }
}

fn next_field(text: Str, ends: AsciiSet) -> (Str, Str) {
  end = text.find_in(ends) else text.size
  (text[..end], text[end..].trim_start())
}
