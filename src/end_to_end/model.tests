// Whole sessions, from the files to the output, against a plain policer. The claims stop at each
// module's edge, and this doesn't.
import decimal
import server/scenarios { run_command, write_file }
import ../main { with_samples }
import ./helpers { notice, table_top }

type Arrivals = List<(u8, u8)> where 1 <= it.size <= 30  // each packet's gap, and its size less one
type Choice = every_trace | first | second
type Ask = rate(u32) | burst(Depth) | check(u32, Depth)
type Depth = Int where 0 <= it <= 2000
type Questions = List<(Ask, Choice)> where it.size <= 5

// A plain policer, which gives each dropped packet's row, with single spaces.
fn model_rows(arrivals: Arrivals, rate: Int, depth: Int) -> List<Text> {
  var tokens = depth * 8_000_000, time = 0, rows = List<Text>()
  for index, (gap, size_less_one) in arrivals {
    time += gap
    size = Int(size_less_one) + 1
    tokens = min(depth * 8_000_000, tokens + rate * gap)
    if size * 8_000_000 <= tokens {
      tokens -= size * 8_000_000
    } else {
      shortfall = decimal.text((size * 8_000_000 - tokens) * 125, 9).without_trailing_zeros()
      rows.push("{index + 1} {time} {size} {shortfall}")
    }
  }

  rows
}

// Tries each depth in turn.
fn model_depth(arrivals: Arrivals, rate: Int) -> Int {
  var depth = 1
  while not model_rows(arrivals, rate, depth).is_empty() { depth += 1 }
  depth
}

fn model_rate(name: Str, arrivals: Arrivals, rate: Int) -> List<Text> {
  depth = model_depth(arrivals, rate)
  rows = model_rows(arrivals, rate, depth - 1)
  answer = "{name} at {shown(rate)} needs a burst of {plural(depth, "byte")}."
  second =
    "A burst of {plural(depth - 1, "byte")} drops {rows.size} of {plural(arrivals.size, "packet")}:"
  [answer, second, table_top] + rows + if rows.size > 20 { [answer] } else { [] }
}

// Builds the highest rate that fails, a bit at a time. No trace here gains from more than 2^40.
fn model_burst(name: Str, arrivals: Arrivals, depth: Int) -> List<Text> {
  subject = "{name} with a burst of {plural(depth, "byte")}"
  if model_rows(arrivals, 0, depth).is_empty() { return ["{subject} needs a rate of 0 bit/s."] }

  least = model_depth(arrivals, 1 << 40)
  if depth < least {
    return ["{subject} drops packets at every rate. It needs at least {plural(least, "byte")}."]
  }

  var failing = 0
  for bit in reverse 0..40 {
    if not model_rows(arrivals, failing + (1 << bit), depth).is_empty() { failing += 1 << bit }
  }

  rows = model_rows(arrivals, failing, depth)
  answer = "{subject} needs a rate of {shown(failing + 1)}."
  second = "A rate of {shown(failing)} drops {rows.size} of {plural(arrivals.size, "packet")}:"
  [answer, second, table_top] + rows + if rows.size > 20 { [answer] } else { [] }
}

fn model_check(name: Str, arrivals: Arrivals, rate: Int, depth: Int) -> List<Text> {
  subject = "{name} at {shown(rate)} with a burst of {plural(depth, "byte")}"
  rows = model_rows(arrivals, rate, depth)
  if rows.is_empty() {
    spare = depth - model_depth(arrivals, rate)
    return ["{subject} passes every packet, with {plural(spare, "byte")} to spare."]
  }

  var lost = 0, total = 0, marks = ""
  for index, (_, size_less_one) in arrivals {
    is_dropped = rows.any(row => row.starts_with("{index + 1} "))
    total += Int(size_less_one) + 1
    if is_dropped { lost += Int(size_less_one) + 1 }
    marks.add(if is_dropped { "x" } else { " " })
  }

  longest = marks.words().map(run => run.size).max() else 0
  answer: List<Text> = [
    "{subject} drops {rows.size} of {plural(arrivals.size, "packet")}.",
    "That's {lost} of {plural(total, "byte")}, and at most {plural(longest, "packet")} in a row.",
  ]
  answer + [table_top] + rows + if rows.size > 20 { answer } else { [] }
}

fn model_answer(name: Str, arrivals: Arrivals, ask: Ask) -> List<Text> {
  match ask {
    :rate(rate) => model_rate(name, arrivals, rate)
    :burst(depth) => model_burst(name, arrivals, depth)
    :check(rate, depth) => model_check(name, arrivals, rate, depth)
  }
}

fn shown(rate: Int) -> Text {
  (power, prefix) = match rate {
    0..=999 => (0, "")
    1000..=999_999 => (3, "k")
    1_000_000..=999_999_999 => (6, "M")
    else => (9, "G")
  }

  "{decimal.text(rate, power).without_trailing_zeros()} {prefix}bit/s"
}

fn plural(count: Int, noun: Str) -> Text {
  if count == 1 { "1 {noun}" } else { "{count} {noun}s" }
}

fn trace_text(arrivals: Arrivals, has_heading: Bool) -> Text {
  var text = "# time size\n", time = 0
  if has_heading { text.add("t0 l2_bytes\n") }
  for (gap, size_less_one) in arrivals {
    time += gap
    text.add("{time} {Int(size_less_one) + 1}\n")
  }

  text
}

test "a session agrees with a plain policer" (
  first: Arrivals,
  second: Arrivals,
  questions: Questions,
  has_heading: (Bool, Bool),
) with scenarios {
  var input = "", expected = List<Text>()
  for (ask, choice) in questions {
    name = match choice {
      :every_trace => ""
      :first => "wan2"
      :second => "wan"
    }

    input.add(match ask {
      :rate(rate) => "{rate} bps {name}\n"
      :burst(depth) => "burst {depth} B {name}\n"
      :check(rate, depth) => "check {rate} bps {depth} B {name}\n"
    })

    if choice is not :second { expected.append(model_answer("wan2", first, ask)) }
    if choice is not :first { expected.append(model_answer("wan", second, ask)) }
  }

  var notices = ""
  if has_heading.0 { notices.add(notice("wan2.txt", 2)) }
  if has_heading.1 { notices.add(notice("wan.txt", 2)) }

  with_samples(() => {
    write_file("wan2.txt", trace_text(first, has_heading.0))
    write_file("wan.txt", trace_text(second, has_heading.1))
    ran = run_command("wan2.txt wan.txt", input: input)
    expect (ran.exit_code, ran.stderr) == (0, notices)
    expect ran.stdout.lines().map(line => line.words().list().join(" ")) == expected
  })
}
