// What can be typed at the prompt: a question with an optional trace's name, or a keyword.
part proofs/command

import ./fixed_point { Scale }
import ./notation { after_question, after_rate, after_size, asks_for }
import ./question { Question }
import ./rate as rates
import ./size as sizes

pub type Keyword = traces | help | quit

// A question with no name is for every trace.
pub type Command = blank | keyword(Keyword) | ask(Question, name: Text?)

pub type Malformed { pub message: Text }

pub const help = """
  10 Mbit/s              find the smallest burst that passes at that rate
  burst 4 kB             find the smallest rate that passes with that burst
  check 10 Mbit/s 4 kB   show what a policer with that rate and burst drops
  traces                 list the traces
  help                   show this
  quit                   leave, as Ctrl-D does
  Add a NAME to any of the first three to answer for just that trace.
  A rate is in bit/s, bps or B/s (bytes), each with an optional k, M, G or T
  (powers of 1000).
  A size is in B or bytes, kB, MB or GB (powers of 1000), or KiB, MiB or GiB
  (powers of 1024).
  Tab completes a command, a unit or a name, and Up recalls an earlier line.
  """

// `names` are those of the traces that are loaded.
pub fn parse(line: Str, names: [Text]) -> Command {
  claim if succeeds and result is :ask(_, some(name)) { names.has(name) and not name.is_empty() }

  // The question and the name are those on the line, and no part of it is ignored.
  claim if succeeds and result is :ask(question, name) { asks_for(line, question, name else "") }

  // A malformed line is never passed over, or taken for a keyword.
  claim if succeeds and result is :blank { line.is_blank() }
  claim if succeeds and result is :keyword(keyword) { line.trim() == keyword.name }

  // A line that has a question, and no name or one that's loaded, is taken as that.
  claim every question: Question {
    every name: Text {
      if asks_for(line, question, name) and (name.is_empty() or names.has(name)) {
        succeeds
          and result is :ask(found, chosen)
          and found == question
          and (chosen else "") == name
      }
    }
  } by {
    question_is_not_blank(line, question, name)
  }

  if line.is_blank() { return :blank }
  if Keyword.from_name(line.trim()) is some(keyword) { return :keyword(keyword) }

  (question, rest) = read_question(line)
  name = rest.trim()
  if name.is_empty() { return :ask(question, none) }
  known = names.first_where(known => known == name)
    else fail Malformed { message: "no trace is named \"{name}\"" }
  :ask(question, known)
}

// Each of these reads from the start of the text, and also returns what follows.
fn read_question(line: Str) -> (Question, Str) {
  claim if succeeds { after_question(line, result.0) == result.1.bytes }
  claim every question: Question {
    if after_question(line, question) is not none { succeeds and result.0 == question }
  }

  (word, after_word) = next_field(line.trim_start(), spaces)
  if word == "burst" {
    (depth, rest) = read_size(after_word)
    return (:rate_for(depth), rest)
  }

  if word == "check" {
    (rate, after_the_rate) = read_rate(after_word)
    (depth, rest) = read_size(after_the_rate)
    return (:check(rate, depth), rest)
  }

  (rate, rest) = read_rate(line)
  (:depth_at(rate), rest)
}

fn read_rate(text: Str) -> (u64, Str) {
  claim if succeeds { after_rate(text, result.0) == result.1.bytes }
  claim every rate: u64 {
    if after_rate(text, rate) is not none { succeeds and result.0 == rate }
  }

  Fields { number, unit, rest } = split(text)
  if number.is_empty() {
    fail Malformed { message: "type a rate such as 10 Mbit/s, or help" }
  }

  rate = rates.parse(number, unit) catch problem { fail Malformed { message: problem.message } }
  (rate, rest)
}

fn read_size(text: Str) -> (u64, Str) {
  claim if succeeds { after_size(text, result.0) == result.1.bytes }
  claim every size: u64 {
    if after_size(text, size) is not none { succeeds and result.0 == size }
  }

  Fields { number, unit, rest } = split(text)
  if number.is_empty() {
    fail Malformed { message: "type a size such as 4 kB, or help" }
  }

  size = sizes.parse(number, unit) catch problem { fail Malformed { message: problem.message } }
  (size, rest)
}

// Each candidate would replace the line from the byte at `start` to its end.
pub data Completions { start: Size, candidates: List<Text> }

// Returns the ways to finish the command's word, the unit or the name that the line ends in. Each
// one makes a valid command, or the start of one.
pub fn complete(line: Str, names: [Text]) -> Completions {
  match last_part(line) {
    :word(begun) => finish(line, begun, first_words())
    :amount(amount, number, begun) =>
      finish(line, begun, amount.unit_symbols().filter(symbol => amount.accepts(number, symbol)))
    :name(begun) => finish(line, begun, names)
    :after_mistake => finish(line, "", [])
  }
}

fn first_words() -> List<Text> {
  ["burst", "check"] + Keyword.all.map(keyword => copy keyword.name)
}

fn finish(line: Str, begun: Str, words: [Text]) -> Completions {
  require line.ends_with(begun)

  Completions {
    start: line.size - begun.size,
    candidates: words.filter(word => word.starts_with(begun)),
  }
}

// Whether the line has a mistake in it, as opposed to being valid or just unfinished.
pub fn has_mistake(line: Str, names: [Text]) -> Bool {
  _ = parse(line, names) catch _ {
    // A number may need more digits before any unit fits it.
    if last_part(line) is :amount(amount, number, "") and line.ends_with(number) {
      return not amount.unit_scales().any(scale => fixed_point.can_finish(number, scale))
    }

    return complete(line, names).candidates.is_empty()
  }

  false
}

// The part of a command that a line ends in, and as much of it as has been typed.
type Part = word(Str) | amount(Amount, number: Str, unit: Str) | name(Str) | after_mistake

fn last_part(line: Str) -> Part {
  (word, after_word) = next_field(line.trim_start(), spaces)
  if word == line.trim_start() and split(word).number.is_empty() { return :word(word) }

  match word {
    "burst" => last_part_of(after_word, [:size])
    "check" => last_part_of(after_word, [:rate, :size])
    else => last_part_of(line, [:rate])
  }
}

// The text should be these amounts, and then a name.
fn last_part_of(text: Str, amounts: [Amount]) -> Part {
  var unread = text
  for amount in amounts {
    Fields { number, unit, rest } = split(unread)
    if rest.is_empty() and unread.ends_with(unit) { return :amount(amount, number, unit) }
    if not amount.accepts(number, unit) { return :after_mistake }
    unread = rest
  }

  :name(unread)
}

type Amount = rate | size

fn Amount.accepts(self, number: Str, unit: Str) -> Bool {
  _ = (if self is :rate { rates.parse(number, unit) } else { sizes.parse(number, unit) }) catch _ {
    return false
  }

  true
}

fn Amount.unit_symbols(self) -> List<Text> {
  if self is :rate { rates.unit_symbols() } else { sizes.unit_symbols() }
}

fn Amount.unit_scales(self) -> List<Scale> {
  if self is :rate { rates.unit_scales() } else { sizes.unit_scales() }
}

// The space after the number is optional.
data Fields { number: Str, unit: Str, rest: Str }

const spaces = ascii_set_where(byte => byte.is_space())
const ends_number = ascii_set_where(byte => byte.is_space() or byte.is_letter())

fn split(text: Str) -> Fields {
  (number, after_number) = next_field(text.trim_start(), ends_number)
  (unit, rest) = next_field(after_number, spaces)
  Fields { number, unit, rest }
}

fn next_field(text: Str, ends: AsciiSet) -> (Str, Str) {
  end = text.find_in(ends) else text.size
  (text[..end], text[end..].trim_start())
}
