// What can be typed at the prompt: a rate with an optional trace's name, or a keyword.
part proofs/command

import ./notation { asks_for, spells_rate }
import ./rate as rates

pub type Keyword = traces | help | quit

// A rate with no name is for every trace.
pub type Command = blank | keyword(Keyword) | size(rate: u64, name: Text?)

pub type Malformed { pub message: Text }

pub const help = """
  10 Mbit/s        find the smallest burst for each trace at that rate
  10 Mbit/s NAME   the same, for one trace
  traces           list the traces
  help             show this
  quit             leave, as Ctrl-D does
  Tab completes a unit or a name, and Up recalls an earlier line.
  Units are bit/s, bps and B/s (bytes), each with an optional k, M, G or T (powers of 1000).
  """

// `names` are those of the traces that are loaded.
pub fn parse(line: Str, names: [Text]) -> Command {
  claim if succeeds and result is :size(_, some(name)) { names.has(name) and not name.is_empty() }

  // The rate and the name are those on the line, and no part of it is ignored.
  claim if succeeds and result is :size(rate, name) { asks_for(line, rate, name else "") }

  // A malformed line is never passed over, or taken for a keyword.
  claim if succeeds and result is :blank { line.is_blank() }
  claim if succeeds and result is :keyword(keyword) { line.trim() == keyword.name }

  // A line that has a rate, and no name or one that's loaded, is taken as that.
  claim every rate: u64 {
    every name: Text {
      if asks_for(line, rate, name) and (name.is_empty() or names.has(name)) {
        succeeds and result is :size(found, chosen) and found == rate and (chosen else "") == name
      }
    }
  } by {
    rate_is_not_blank(line, rate, name)
  }

  if line.is_blank() { return :blank }
  if Keyword.from_name(line.trim()) is some(keyword) { return :keyword(keyword) }

  fields = split(line)
  if fields.number.is_empty() {
    fail Malformed { message: "type a rate such as 10 Mbit/s, or help" }
  }

  rate = rates.parse(fields.number, fields.unit) catch problem {
    fail Malformed { message: problem.message }
  }

  name = fields.name.trim()
  if name.is_empty() { return :size(rate, none) }
  known = names.first_where(known => known == name)
    else fail Malformed { message: "no trace is named \"{name}\"" }
  :size(rate, known)
}

// Each candidate would replace the line from the byte at `start` to its end.
pub data Completions { start: Size, candidates: List<Text> }

// Returns the ways to finish the keyword, the unit or the name that the line ends in. Each one
// makes a valid command.
pub fn complete(line: Str, names: [Text]) -> Completions {
  Fields { number, unit, name } = split(line)
  if number.is_empty() {
    return finish(line, line.trim_start(), Keyword.all.map(keyword => copy keyword.name))
  }

  if name.is_empty() and line.ends_with(unit) {
    return finish(line, unit, rates.unit_symbols().filter(symbol => is_rate(number, symbol)))
  }

  finish(line, name, if is_rate(number, unit) { names } else { [] })
}

fn finish(line: Str, begun: Str, words: [Text]) -> Completions {
  require line.ends_with(begun)

  Completions {
    start: line.size - begun.size,
    candidates: words.filter(word => word.starts_with(begun)),
  }
}

fn is_rate(number: Str, unit: Str) -> Bool {
  _ = rates.parse(number, unit) catch _ { return false }
  true
}

// Whether the line has a mistake in it, as opposed to being valid or just unfinished.
pub fn has_mistake(line: Str, names: [Text]) -> Bool {
  _ = parse(line, names) catch _ {
    // A number may need more digits before any unit fits it: a 0 after "2.", or the rest of an
    // eighth such as 0.125 or 0.375, to make a whole number of bits out of bytes.
    endings = ["", "0", "5", "25", "75"]
    return endings.all(ending => complete("{line}{ending}", names).candidates.is_empty())
  }

  false
}

// The space after the number is optional. The name is the rest of the line, so it can have spaces.
data Fields { number: Str, unit: Str, name: Str }

const spaces = ascii_set_where(byte => byte.is_space())
const ends_number = ascii_set_where(byte => byte.is_space() or byte.is_letter())

fn split(line: Str) -> Fields {
  claim every rate: u64 {
    every name: Text {
      asks_for(line, rate, name)
        == (spells_rate(result.number, result.unit, rate) and result.name.trim() == name)
    }
  }

  (number, after_number) = next_field(line.trim_start(), ends_number)
  (unit, name) = next_field(after_number, spaces)
  Fields { number, unit, name }
}

fn next_field(text: Str, ends: AsciiSet) -> (Str, Str) {
  end = text.find_in(ends) else text.size
  (text[..end], text[end..].trim_start())
}
