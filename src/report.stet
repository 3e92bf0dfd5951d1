// The lines that answer a question about a trace.
must not panic

part proofs/report

import u128 { U128 }
import ./amount { format_rate }
import ./bucket { Drop }
import ./fixed_point
import ./notation { spells }
import ./policer { microbits_in }
import ./question { Question }
import ./report_format { is_check_line, is_depth_line, is_rate_line, is_row, quantity }
import ./trace { Trace }

// A longer list scrolls the answer off a small screen, so the answer is repeated after it.
const rows_on_a_screen = 20

// Passes each line to `print` as it's made, since every packet of a long trace may be listed.
// Numbers have no commas, so that they can be pasted into a configuration or a search.
pub fn write<E>(name: Str, trace: Trace, question: Question, print: fn(Str) fails E) {
  require not trace.packets.is_empty()

  // The answer is to the question that was asked, and there's only one.
  claim write_depth.calls.size + write_rate.calls.size + write_check.calls.size <= 1
  claim if succeeds {
    match question {
      :depth_at(rate) => write_depth(name, trace, rate, _) returned _
      :rate_for(depth) => write_rate(name, trace, depth, _) returned _
      :check(rate, depth) => write_check(name, trace, rate, depth, _) returned _
    }
  }

  match question {
    :depth_at(rate) => write_depth(name, trace, rate, print)
    :rate_for(depth) => write_rate(name, trace, depth, print)
    :check(rate, depth) => write_check(name, trace, rate, depth, print)
  }
}

fn write_depth<E>(name: Str, trace: Trace, rate: u64, print: fn(Str) fails E) {
  require not trace.packets.is_empty()

  // Each line says just what `depth_for` found, and no line is left out.
  claim before emit(line, _) {
    is_depth_line(
      line,
      emit.calls.size,
      name,
      format_rate(rate),
      trace.packets,
      bucket.depth_for(trace, rate),
    )
  }

  claim if succeeds {
    emit.calls.size >= 3 + bucket.depth_for(trace, rate).drops.size
  }

  needed = bucket.depth_for(trace, rate)
  answer = "{name} at {format_rate(rate)} needs a burst of {in_units(needed.depth, "byte")}."
  emit(answer, print)

  packets = in_units(u64(trace.packets.size), "packet")
  emit(
    "A burst of {in_units(needed.depth - 1, "byte")} drops {needed.drops.size} of {packets}:",
    print,
  )

  write_table(trace, needed.drops, print)
  if needed.drops.size > rows_on_a_screen { emit(answer, print) }
}

fn write_rate<E>(name: Str, trace: Trace, depth: u64, print: fn(Str) fails E) {
  require not trace.packets.is_empty()

  // Each line says just what `rate_for` found, and no line is left out.
  claim before emit(line, _) {
    is_rate_line(line, emit.calls.size, name, depth, trace.packets, bucket.rate_for(trace, depth))
  }

  claim if succeeds {
    emit.calls.size >= match bucket.rate_for(trace, depth) {
      :at_least(rate, drops) if rate > 0 => 3 + drops.size
      else => 1
    }
  }

  subject = "{name} with a burst of {in_units(depth, "byte")}"
  match bucket.rate_for(trace, depth) {
    :no_rate(least_depth) => emit(
      "{subject} drops packets at every rate. It needs at least {in_units(least_depth, "byte")}.",
      print,
    )
    :at_least(rate, drops) => {
      answer = "{subject} needs a rate of {format_rate(rate)}."
      emit(answer, print)
      if rate == 0 { return }

      packets = in_units(u64(trace.packets.size), "packet")
      emit("A rate of {format_rate(rate - 1)} drops {drops.size} of {packets}:", print)
      write_table(trace, drops, print)
      if drops.size > rows_on_a_screen { emit(answer, print) }
    }
  }
}

fn write_check<E>(name: Str, trace: Trace, rate: u64, depth: u64, print: fn(Str) fails E) {
  require not trace.packets.is_empty()

  // Each line says just what `check` found, and no line is left out.
  claim before emit(line, _) {
    is_check_line(
      line,
      emit.calls.size,
      name,
      format_rate(rate),
      depth,
      trace.packets,
      bucket.check(trace, rate, depth),
    )
  }

  claim if succeeds {
    emit.calls.size >= match bucket.check(trace, rate, depth) {
      :passes(_) => 1
      :loses(losses) => 3 + losses.drops.size
    }
  }

  subject = "{name} at {format_rate(rate)} with a burst of {in_units(depth, "byte")}"
  match bucket.check(trace, rate, depth) {
    :passes(spare) =>
      emit("{subject} passes every packet, with {in_units(spare, "byte")} to spare.", print)
    :loses(losses) => {
      packets = in_units(u64(trace.packets.size), "packet")
      answer = "{subject} drops {losses.drops.size} of {packets}."
      bytes = in_units(trace.total_bytes, "byte")
      run = in_units(u64(losses.longest_run), "packet")
      detail = "That's {losses.bytes} of {bytes}, and at most {run} in a row."
      emit(answer, print)
      emit(detail, print)
      write_table(trace, losses.drops, print)
      if losses.drops.size > rows_on_a_screen {
        emit(answer, print)
        emit(detail, print)
      }
    }
  }
}

fn write_table<E>(trace: Trace, drops: [Drop], print: fn(Str) fails E) {
  proved require every drop in drops {
    drop.index < trace.packets.size and drop.shortfall.value() <= microbits_in(u64.max_value())
  }

  widths = column_widths(trace, drops)
  emit(aligned(headings, widths, "shortfall (bytes)"), print)
  for drop in drops { emit(row(trace, drop, widths), print) }
}

// Every line goes through here, because a claim can't name the calls of `print` itself.
fn emit<E>(line: Str, print: fn(Str) fails E) { print(line) }

const headings: [Text; 3] = ["packet", "time (us)", "size (bytes)"]

fn column_widths(trace: Trace, drops: [Drop]) -> [Int; 3] {
  proved require every drop in drops { drop.index < trace.packets.size }

  var widths = [headings[0].size, headings[1].size, headings[2].size]
  for drop in drops {
    for at, cell in cells(trace, drop) { widths[at] = max(widths[at], cell.size) }
  }

  widths
}

fn row(trace: Trace, drop: Drop, widths: [Int; 3]) -> Text {
  proved require drop.index < trace.packets.size
  proved require drop.shortfall.value() <= microbits_in(u64.max_value())
  claim is_row(result, trace.packets, drop)

  (numbers, shortfall) = (cells(trace, drop), exact_bytes(drop.shortfall))
  proof words_of_row(numbers, widths, shortfall)
  aligned(numbers, widths, shortfall)
}

fn cells(trace: Trace, drop: Drop) -> [Text; 3] {
  proved require drop.index < trace.packets.size

  packet = trace.packets[drop.index]
  ["{drop.index + 1}", "{packet.time}", "{packet.size}"]
}

fn aligned(cells: [Text; 3], widths: [Int; 3], last: Str) -> Text {
  "  {cells[0].pad_start(widths[0])}  {cells[1].pad_start(widths[1])}  {cells[2].pad_start(widths[2])}  {last}"
}

fn in_units(count: u64, noun: Str) -> Text {
  claim result == quantity(count, noun)

  "{count} {noun}{if count == 1 { "" } else { "s" }}"
}

// A microbit is 0.000000125 bytes, so nine places are exact.
fn exact_bytes(microbits: U128) -> Text {
  proved require microbits.value() <= microbits_in(u64.max_value())
  claim spells(result, microbits.value(), microbits_in(1))

  fixed_point.text(microbits.wrap_to_i128() * 125, 9)
}
