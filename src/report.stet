// The lines that answer a rate.
must not panic

part proofs/report

import u128 { U128 }
import ./bucket { Drop }
import ./fixed_point
import ./notation { spells }
import ./policer { microbits_in }
import ./rate as rates
import ./report_format { counted, is_report_line, is_row }
import ./trace { Trace }

// A longer list scrolls the depth off a small screen, so the depth is repeated after it.
const rows_on_a_screen = 20

// Passes each line to `print` as it's made, since every packet of a long trace may be listed.
// Numbers have no commas, so that they can be pasted into a configuration or a search.
pub fn write<E>(name: Str, trace: Trace, rate: u64, print: fn(Str) fails E) {
  require not trace.packets.is_empty()

  // Each line says just what `size_for` found, and no line is left out.
  claim before emit(line, _) {
    is_report_line(
      line,
      emit.calls.size,
      name,
      rates.format(rate),
      trace.packets,
      bucket.size_for(trace, rate),
    )
  }

  claim if succeeds {
    emit.calls.size >= 3 + bucket.size_for(trace, rate).drops.size
  }

  sizing = bucket.size_for(trace, rate)
  answer = "{name} at {rates.format(rate)} needs a burst of {in_units(sizing.depth, "byte")}."
  emit(answer, print)

  packets = in_units(u64(trace.packets.size), "packet")
  emit(
    "A burst of {in_units(sizing.depth - 1, "byte")} drops {sizing.drops.size} of {packets}:",
    print,
  )

  widths = column_widths(trace, sizing.drops)
  emit(aligned(headings, widths, "shortfall (bytes)"), print)
  for drop in sizing.drops { emit(row(trace, drop, widths), print) }

  if sizing.drops.size > rows_on_a_screen { emit(answer, print) }
}

// Every line goes through here, because a claim can't name the calls of `print` itself.
fn emit<E>(line: Str, print: fn(Str) fails E) { print(line) }

const headings: [Text; 3] = ["packet", "time (us)", "size (bytes)"]

fn column_widths(trace: Trace, drops: [Drop]) -> [Int; 3] {
  proved require every drop in drops { drop.index < trace.packets.size }

  var widths = [headings[0].size, headings[1].size, headings[2].size]
  for drop in drops {
    for at, cell in cells(trace, drop) { widths[at] = max(widths[at], cell.size) }
  }

  widths
}

fn row(trace: Trace, drop: Drop, widths: [Int; 3]) -> Text {
  proved require drop.index < trace.packets.size and drop.shortfall.value() <= microbits_in(1)
  claim is_row(result, trace.packets, drop)

  (numbers, shortfall) = (cells(trace, drop), exact_bytes(drop.shortfall))
  proof words_of_row(numbers, widths, shortfall)
  aligned(numbers, widths, shortfall)
}

fn cells(trace: Trace, drop: Drop) -> [Text; 3] {
  proved require drop.index < trace.packets.size

  packet = trace.packets[drop.index]
  ["{drop.index + 1}", "{packet.time}", "{packet.size}"]
}

fn aligned(cells: [Text; 3], widths: [Int; 3], last: Str) -> Text {
  "  {cells[0].pad_start(widths[0])}  {cells[1].pad_start(widths[1])}  {cells[2].pad_start(widths[2])}  {last}"
}

fn in_units(count: u64, noun: Str) -> Text {
  claim result == counted(count, noun)

  "{count} {noun}{if count == 1 { "" } else { "s" }}"
}

// A microbit is 0.000000125 bytes, so nine places are exact.
fn exact_bytes(microbits: U128) -> Text {
  proved require microbits.value() <= microbits_in(1)
  claim spells(result, microbits.value(), microbits_in(1))

  fixed_point.text(microbits.low * 125, 9)
}
