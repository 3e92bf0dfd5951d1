// Why the peak backlog is the smallest depth that passes, and why a higher rate never does harm.
part of bucket

// How far below full a bucket is just after packet i, if it has dropped nothing.
spec fn backlog(packets: [Packet], rate: Int, i: Int) -> Int {
  if i < 0 or i >= packets.size { return 0 }
  if i == 0 { return microbits_in(packets[0].size) }
  earned = rate * (packets[i].time - packets[i - 1].time)
  max(backlog(packets, rate, i - 1) - earned, 0) + microbits_in(packets[i].size)
}

spec fn tokens_after(packets: [Packet], rate: Int, depth: Int, i: Int) -> Int {
  if i < 0 or i >= packets.size { return microbits_in(depth) }
  shortfall = shortfall_at(packets, rate, depth, i)
  if shortfall <= 0 { -shortfall } else { tokens_at(packets, rate, depth, i) }
}

spec fn holds_the_peak(packets: [Packet], rate: Int, depth: Int) -> Bool {
  (every i in 0..packets.size { backlog(packets, rate, i) <= microbits_in(depth) })
    and (any i in 0..packets.size { backlog(packets, rate, i) > microbits_in(depth - 1) })
}

// A packet lacks at most what its backlog exceeds the depth by, since drops only leave more tokens.
// Until the first drop, it lacks exactly that.
proof fn shortfall_is_excess(packets: [Packet], rate: Int, depth: Int, i: Int) {
  require 0 <= i < packets.size
  claim shortfall_at(packets, rate, depth, i) <= backlog(packets, rate, i) - microbits_in(depth)
  claim if passes(packets, rate, depth) {
    shortfall_at(packets, rate, depth, i) == backlog(packets, rate, i) - microbits_in(depth)
  }

  if i > 0 { shortfall_is_excess(packets, rate, depth, i - 1) }
}

proof fn backlog_covers_stretch(packets: [Packet], rate: Int, first: Int, last: Int) {
  require 0 <= first <= last < packets.size
  claim microbits_in(packets[first..last + 1].sum(packet => packet.size))
    <= backlog(packets, rate, last) + rate * (packets[last].time - packets[first].time)

  if first < last { backlog_covers_stretch(packets, rate, first, last - 1) }
}

proof fn peak_decides_every_depth(packets: [Packet], rate: Int, depth: Int) {
  require holds_the_peak(packets, rate, depth)
  claim passes(packets, rate, depth)
  claim every smaller in 0..depth { not passes(packets, rate, smaller) }
  claim every packet in packets { packet.size <= depth }
  claim every i in 0..packets.size { shortfall_at(packets, rate, depth - 1, i) <= microbits_in(1) }
  claim every last in 0..packets.size {
    every first in 0..=last { not overruns(packets, rate, depth, first, last) }
  }

  prove every i in 0..packets.size { shortfall_at(packets, rate, depth, i) <= 0 } by {
    shortfall_is_excess(packets, rate, depth, i)
  }

  prove every smaller in 0..depth { not passes(packets, rate, smaller) } by {
    prove every i in 0..packets.size {
      if passes(packets, rate, smaller) { backlog(packets, rate, i) <= microbits_in(smaller) }
    } by {
      shortfall_is_excess(packets, rate, smaller, i)
    }
  }

  prove every last in 0..packets.size {
    every first in 0..=last { not overruns(packets, rate, depth, first, last) }
  } by {
    backlog_covers_stretch(packets, rate, first, last)
  }
}

proof fn backlog_falls_with_rate(trace: Trace, low: Int, high: Int, i: Int) {
  require low <= high and 0 <= i < trace.packets.size
  claim backlog(trace.packets, high, i) <= backlog(trace.packets, low, i)

  if i > 0 { backlog_falls_with_rate(trace, low, high, i - 1) }
}

// A policer that passes a trace still does with a higher rate or a larger depth.
proof fn more_still_passes(trace: Trace, rate: Int, depth: Int, higher: Int, deeper: Int) {
  require rate <= higher and depth <= deeper
  claim if passes(trace.packets, rate, depth) { passes(trace.packets, higher, deeper) }

  if passes(trace.packets, rate, depth) {
    prove every i in 0..trace.packets.size {
      shortfall_at(trace.packets, higher, deeper, i) <= 0
    } by {
      shortfall_is_excess(trace.packets, rate, depth, i)
      shortfall_is_excess(trace.packets, higher, deeper, i)
      backlog_falls_with_rate(trace, rate, higher, i)
    }
  }
}

proof fn passes_from_the_peak(trace: Trace, rate: Int, least: Int, depth: Int) {
  require holds_the_peak(trace.packets, rate, least) and depth >= 0
  claim passes(trace.packets, rate, depth) == (least <= depth)

  peak_decides_every_depth(trace.packets, rate, least)
}
