// What the lines of a report have to say, for the claims in report.stet. None of this is built.
import ./bucket { Drop, Sizing }
import ./notation { spells }
import ./policer { microbits_in }
import ./trace { Packet }

// Whether this is the right line at this position. The depth may be repeated after the last drop.
pub spec fn is_report_line(
  line: [u8],
  at: Int,
  name: [u8],
  rate: [u8],
  packets: [Packet],
  sizing: Sizing,
) -> Bool {
  if at == 0 or at == 3 + sizing.drops.size {
    line == name + " at " + rate + " needs a burst of " + counted(sizing.depth, "byte") + "."
  } else if at == 1 {
    line
      == "A burst of "
        + counted(sizing.depth - 1, "byte")
        + " drops "
        + signed_decimal(sizing.drops.size)
        + " of "
        + counted(packets.size, "packet")
        + ":"
  } else if at == 2 {
    true  // The columns' headings say nothing about the trace, and are left to the tests.
  } else {
    sizing.drops.get(at - 3) is some(drop) and is_row(line, packets, drop)
  }
}

pub spec fn counted(count: Int, noun: [u8]) -> [u8] {
  signed_decimal(count) + " " + noun + if count == 1 { "" } else { "s" }
}

// Whether the line is the packet's number, time and size, and its shortfall in bytes, with only
// spaces around them.
pub spec fn is_row(line: [u8], packets: [Packet], drop: Drop) -> Bool {
  packets.get(drop.index) is some(packet)
    and line.word_list() is [number, time, size, shortfall]
    and number == signed_decimal(drop.index + 1)
    and time == signed_decimal(packet.time)
    and size == signed_decimal(packet.size)
    and spells(shortfall, drop.shortfall.value(), microbits_in(1))
}
