// The lines that answer a rate.
import u128 { U128 }
import ./bucket { Drop }
import ./fixed_point
import ./notation { spells }
import ./policer { microbits_in }
import ./rate as rates
import ./trace { Trace }

// A longer list scrolls the depth off a small screen, so the depth is repeated after it.
const rows_on_a_screen = 20

// Passes each line to `print` as it's made, since every packet of a long trace may be listed.
// Numbers have no commas, so that they can be pasted into a configuration or a search.
pub fn write<E>(name: Str, trace: Trace, rate: u64, print: fn(Str) fails E) {
  require not trace.packets.is_empty()

  sizing = bucket.size_for(trace, rate)
  answer = "{name} at {rates.format(rate)} needs a burst of {in_bytes(sizing.depth)}."
  print(answer)

  packets = trace.packets.size
  print(
    "A burst of {in_bytes(sizing.depth - 1)} drops {sizing.drops.size} of {packets} {if packets == 1 { "packet" } else { "packets" }}:"
  )
  write_drops(trace, sizing.drops, print)
  if sizing.drops.size > rows_on_a_screen { print(answer) }
}

fn write_drops<E>(trace: Trace, drops: [Drop], print: fn(Str) fails E) {
  headings: [Text; 3] = ["packet", "time (us)", "size (bytes)"]
  var widths = [headings[0].size, headings[1].size, headings[2].size]
  for drop in drops {
    for column, cell in cells(trace, drop) { widths[column] = max(widths[column], cell.size) }
  }

  print("{aligned(headings, widths)}  shortfall (bytes)")
  for drop in drops {
    print("{aligned(cells(trace, drop), widths)}  {exact_bytes(drop.shortfall)}")
  }
}

fn cells(trace: Trace, drop: Drop) -> [Text; 3] {
  packet = trace.packets[drop.index]
  ["{drop.index + 1}", "{packet.time}", "{packet.size}"]
}

fn aligned(row: [Text; 3], widths: [Int; 3]) -> Text {
  var line = ""
  for column, cell in row { line.add("  {cell.pad_start(widths[column])}") }
  line
}

fn in_bytes(count: u64) -> Text {
  if count == 1 { "1 byte" } else { "{count} bytes" }
}

// A microbit is 0.000000125 bytes, so nine places are exact.
fn exact_bytes(microbits: U128) -> Text {
  require microbits.high == 0 and microbits.low <= 8_000_000  // A shortfall is at most a byte.
  claim spells(result, microbits.value(), microbits_in(1))

  fixed_point.text(microbits.low * 125, 9)
}
