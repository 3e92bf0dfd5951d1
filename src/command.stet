// What can be typed at the prompt: a question with an optional trace's name, or a keyword.
part proofs/command

import ./amount { Amount }
import ./notation { after_amount, after_question, asks_for }
import ./question { Question }

pub type Keyword = traces | help | quit

// The words that start a question, and what follows each. A plain rate has no word.
table Verb | amounts: List<Amount> {
  burst    | [:size]
  check    | [:rate, :size]
}

// A question with no name is for every trace.
pub type Command = blank | keyword(Keyword) | ask(Question, name: Text?)

pub type Malformed { pub message: Text }

pub const help = """
  10 Mbit/s              find the smallest burst that passes at that rate
  burst 4 kB             find the smallest rate that passes with that burst
  check 10 Mbit/s 4 kB   show what a policer with that rate and burst drops
  traces                 list the traces
  help                   show this
  quit                   leave, as Ctrl-D does
  Add a NAME to any of the first three to answer for just that trace.
  A rate is in bit/s, bps or B/s (bytes), each with an optional k, M, G or T
  (powers of 1000).
  A size is in B or bytes, kB, MB or GB (powers of 1000), or KiB, MiB or GiB
  (powers of 1024).
  Tab completes a command, a unit or a name, and Up recalls an earlier line.
  """

// `names` are those of the traces that are loaded.
pub fn parse(line: Str, names: [Text]) -> Command {
  claim if succeeds and result is :ask(_, some(name)) { names.has(name) and not name.is_empty() }

  // The question and the name are those on the line, and no part of it is ignored.
  claim if succeeds and result is :ask(question, name) { asks_for(line, question, name else "") }

  // A malformed line is never passed over, or taken for a keyword.
  claim if succeeds and result is :blank { line.is_blank() }
  claim if succeeds and result is :keyword(keyword) { line.trim() == keyword.name }

  // A line that has a question, and no name or one that's loaded, is taken as that.
  claim every question: Question {
    every name: Text {
      if asks_for(line, question, name) and (name.is_empty() or names.has(name)) {
        succeeds
          and result is :ask(found, chosen)
          and found == question
          and (chosen else "") == name
      }
    }
  } by {
    question_is_not_blank(line, question, name)
  }

  if line.is_blank() { return :blank }
  if Keyword.from_name(line.trim()) is some(keyword) { return :keyword(keyword) }

  (question, rest) = read_question(line)
  name = rest.trim()
  if name.is_empty() { return :ask(question, none) }
  known = names.first_where(known => known == name)
    else fail Malformed { message: "no trace is named \"{name}\"" }
  :ask(question, known)
}

// Each of these reads from the start of the text, and also returns what follows.
fn read_question(line: Str) -> (Question, Str) {
  claim if succeeds { after_question(line, result.0) == result.1.bytes }
  claim every question: Question {
    if after_question(line, question) is not none { succeeds and result.0 == question }
  }

  (word, after_word) = next_field(line.trim_start(), spaces)
  match Verb.from_name(word) {
    none => {
      (rate, rest) = read_amount(line, :rate)
      (:depth_at(rate), rest)
    }
    some(:burst) => {
      (depth, rest) = read_amount(after_word, :size)
      (:rate_for(depth), rest)
    }
    some(:check) => {
      (rate, after_rate) = read_amount(after_word, :rate)
      (depth, rest) = read_amount(after_rate, :size)
      (:check(rate, depth), rest)
    }
  }
}

fn read_amount(text: Str, amount: Amount) -> (u64, Str) {
  claim if succeeds { after_amount(text, amount, result.0) == result.1.bytes }
  claim every value: u64 {
    if after_amount(text, amount, value) is not none { succeeds and result.0 == value }
  }

  Fields { number, unit, rest } = split(text)
  if number.is_empty() {
    fail Malformed { message: "type a {amount.name} such as {amount.example}, or help" }
  }

  value = amount.parse(number, unit) catch problem {
    fail Malformed { message: problem.message(amount) }
  }

  (value, rest)
}

// Each candidate would replace the line from the byte at `start` to its end.
pub data Completions { start: Size, candidates: List<Text> }

// Returns the ways to finish the command's word, the unit or the name that the line ends in. Each
// one makes a valid command, or the start of one.
pub fn complete(line: Str, names: [Text]) -> Completions {
  match last_part(line) {
    :word(begun) => finish(line, begun, first_words())
    :amount(amount, number, begun) => finish(line, begun, amount.symbols_for(number))
    :name(begun) => finish(line, begun, names)
    :after_mistake => finish(line, "", [])
  }
}

fn first_words() -> List<Text> {
  Verb.all.map(verb => copy verb.name) + Keyword.all.map(keyword => copy keyword.name)
}

fn finish(line: Str, begun: Str, words: [Text]) -> Completions {
  require line.ends_with(begun)

  Completions {
    start: line.size - begun.size,
    candidates: words.filter(word => word.starts_with(begun)),
  }
}

// Whether the line has a mistake in it, as opposed to being valid or just unfinished.
pub fn has_mistake(line: Str, names: [Text]) -> Bool {
  _ = parse(line, names) catch _ {
    // A number may need more digits before any unit fits it.
    if last_part(line) is :amount(amount, number, "") and line.ends_with(number) {
      return not amount.can_start_with(number)
    }

    return complete(line, names).candidates.is_empty()
  }

  false
}

// The part of a command that a line ends in, and as much of it as has been typed.
type Part = word(Str) | amount(Amount, number: Str, unit: Str) | name(Str) | after_mistake

fn last_part(line: Str) -> Part {
  (word, after_word) = next_field(line.trim_start(), spaces)
  if word == line.trim_start() and split(word).number.is_empty() { return :word(word) }

  verb = Verb.from_name(word) else return last_part_of(line, [:rate])
  last_part_of(after_word, verb.amounts)
}

// The text should be these amounts, and then a name.
fn last_part_of(text: Str, amounts: [Amount]) -> Part {
  var unread = text
  for amount in amounts {
    Fields { number, unit, rest } = split(unread)
    if rest.is_empty() and unread.ends_with(unit) { return :amount(amount, number, unit) }
    if not amount.accepts(number, unit) { return :after_mistake }
    unread = rest
  }

  :name(unread)
}

// The space after the number is optional.
data Fields { number: Str, unit: Str, rest: Str }

const spaces = ascii_set_where(byte => byte.is_space())
const ends_number = ascii_set_where(byte => byte.is_space() or byte.is_letter())

fn split(text: Str) -> Fields {
  (number, after_number) = next_field(text.trim_start(), ends_number)
  (unit, rest) = next_field(after_number, spaces)
  Fields { number, unit, rest }
}

fn next_field(text: Str, ends: AsciiSet) -> (Str, Str) {
  end = text.find_in(ends) else text.size
  (text[..end], text[end..].trim_start())
}
