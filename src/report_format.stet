// What the lines of a report have to say, for the claims in report.stet. None of this is built.
import ./amount { format_rate }
import ./bucket { DepthNeeded, Drop, RateNeeded, Verdict }
import ./notation { spells }
import ./policer { microbits_in }
import ./trace { Packet }

// Whether this is the right line at this position in the answer to a rate. The first line may be
// repeated after the last drop.
pub spec fn is_depth_line(
  line: [u8],
  at: Int,
  name: [u8],
  rate: [u8],
  packets: [Packet],
  needed: DepthNeeded,
) -> Bool {
  if at == 0 or at == 3 + needed.drops.size {
    line == name + " at " + rate + " needs a burst of " + quantity(needed.depth, "byte") + "."
  } else if at == 1 {
    line
      == "A burst of " + quantity(needed.depth - 1, "byte") + drops_of(needed.drops, packets) + ":"
  } else {
    is_table_line(line, at - 2, packets, needed.drops)
  }
}

// The same, for the answer to `burst`.
pub spec fn is_rate_line(
  line: [u8],
  at: Int,
  name: [u8],
  depth: Int,
  packets: [Packet],
  needed: RateNeeded,
) -> Bool {
  subject = name + " with a burst of " + quantity(depth, "byte")
  match needed {
    :no_rate(least_depth) => at == 0
      and line
        == subject
          + " drops packets at every rate. It needs at least "
          + quantity(least_depth, "byte")
          + "."
    :at_least(rate, drops) => if at == 0 or (rate > 0 and at == 3 + drops.size) {
      line == subject + " needs a rate of " + format_rate(rate) + "."
    } else if rate == 0 {
      false
    } else if at == 1 {
      line == "A rate of " + format_rate(rate - 1) + drops_of(drops, packets) + ":"
    } else {
      is_table_line(line, at - 2, packets, drops)
    }
  }
}

// The same, for the answer to `check`. Its first two lines may be repeated.
pub spec fn is_check_line(
  line: [u8],
  at: Int,
  name: [u8],
  rate: [u8],
  depth: Int,
  packets: [Packet],
  verdict: Verdict,
) -> Bool {
  subject = name + " at " + rate + " with a burst of " + quantity(depth, "byte")
  match verdict {
    :passes(spare) => at == 0
      and line == subject + " passes every packet, with " + quantity(spare, "byte") + " to spare."
    :loses(losses) => if at == 0 or at == 3 + losses.drops.size {
      line == subject + drops_of(losses.drops, packets) + "."
    } else if at == 1 or at == 4 + losses.drops.size {
      bytes = quantity(packets.sum(packet => packet.size), "byte")
      run = quantity(losses.longest_run, "packet")
      line
        == "That's "
          + signed_decimal(losses.bytes)
          + " of "
          + bytes
          + ", and at most "
          + run
          + " in a row."
    } else {
      is_table_line(line, at - 2, packets, losses.drops)
    }
  }
}

spec fn drops_of(drops: [Drop], packets: [Packet]) -> [u8] {
  " drops " + signed_decimal(drops.size) + " of " + quantity(packets.size, "packet")
}

// The columns' headings come first. They say nothing about the trace, and are left to the tests.
spec fn is_table_line(line: [u8], at: Int, packets: [Packet], drops: [Drop]) -> Bool {
  at == 0 or (drops.get(at - 1) is some(drop) and is_row(line, packets, drop))
}

// What `in_units` has to write: a count with no commas, and its noun, as in "4244 bytes".
pub spec fn quantity(count: Int, noun: [u8]) -> [u8] {
  signed_decimal(count) + " " + noun + if count == 1 { "" } else { "s" }
}

// Whether the line is the packet's number, time and size, and its shortfall in bytes, with only
// spaces around them.
pub spec fn is_row(line: [u8], packets: [Packet], drop: Drop) -> Bool {
  packets.get(drop.index) is some(packet)
    and line.word_list() is [number, time, size, shortfall]
    and number == signed_decimal(drop.index + 1)
    and time == signed_decimal(packet.time)
    and size == signed_decimal(packet.size)
    and spells(shortfall, drop.shortfall.value(), microbits_in(1))
}
