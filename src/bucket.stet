// The token bucket: which packets it drops, and how deep or how fast it has to be to drop none.
//
// Tokens are counted in microbits, because a rate in bits per second earns that many microbits in
// each microsecond. So no count is ever a fraction.
must not panic

part proofs/bucket

import u128 { U128 }
import ./policer {
  bytes_dropped, microbits_in, most_in_a_row, overruns, passes, run_before, shortfall_at, tokens_at,
}
import ./trace { Packet, Trace }

const microbits_per_byte = 8_000_000

// `index` is the packet's position in its trace, and `shortfall` is the microbits that it lacked.
pub data Drop { index: Size, shortfall: U128 }

// `depth` is in bytes, and `drops` are the packets that a bucket one byte smaller drops.
pub data DepthNeeded { depth: u64, drops: List<Drop> }

// Finds the smallest bucket that passes the trace at `rate` bits per second.
pub fn depth_for(trace: Trace, rate: u64) -> DepthNeeded {
  require not trace.packets.is_empty()
  claim terminates

  // The depth passes the whole trace, and no smaller one does.
  claim passes(trace.packets, rate, result.depth)
  claim every depth in 0..result.depth { not passes(trace.packets, rate, depth) }
  claim every packet in trace.packets { packet.size <= result.depth }
  claim lists_the_drops(result.drops, trace.packets, rate, result.depth - 1, trace.packets.size)

  // Whatever the bucket does, no stretch of the trace is more than the rate and this burst allow.
  claim every last in 0..trace.packets.size {
    every first in 0..=last { not overruns(trace.packets, rate, result.depth, first, last) }
  }

  // There's always a packet to show, and none lacks more than the byte that was taken away.
  claim not result.drops.is_empty()
  claim every drop in result.drops { 0 < drop.shortfall.value() <= microbits_in(1) }

  depth = smallest_depth(trace, rate)
  proof peak_decides_every_depth(trace.packets, rate, depth)
  DepthNeeded { depth, drops: police(trace, rate, depth - 1).drops }
}

pub type RateNeeded =
  // `drops` are the packets that one bit per second less drops. A rate of 0 has none.
  | at_least(rate: u64, drops: List<Drop>)
  // `least_depth` is the smallest depth that passes at some rate.
  | no_rate(least_depth: u64)

// Finds the smallest rate, in bits per second, at which a bucket of `depth` bytes passes the trace.
pub fn rate_for(trace: Trace, depth: u64) -> RateNeeded {
  require not trace.packets.is_empty()
  claim terminates

  // The rate passes the whole trace, and no lower one does.
  claim if result is :at_least(rate, _) {
    passes(trace.packets, rate, depth)
      and every lower in 0..rate { not passes(trace.packets, lower, depth) }
  }

  claim if result is :at_least(rate, drops) and rate > 0 {
    not drops.is_empty()
      and lists_the_drops(drops, trace.packets, rate - 1, depth, trace.packets.size)
  }

  // It only gives up if every rate fails, and then it names the least depth for which one doesn't.
  claim if result is :no_rate(least_depth) {
    depth < least_depth
      and passes(trace.packets, u64.max_value(), least_depth)
      and every smaller in 0..least_depth {
        every rate: u64 { not passes(trace.packets, rate, smaller) }
      }
  }

  least_depth = smallest_depth(trace, u64.max_value())
  proof peak_decides_every_depth(trace.packets, u64.max_value(), least_depth)
  prove every smaller in 0..least_depth {
    every rate: u64 { not passes(trace.packets, rate, smaller) }
  } by {
    more_still_passes(trace, rate, smaller, u64.max_value(), smaller)
  }

  if depth < least_depth { return :no_rate(least_depth) }

  rate = smallest_rate(trace, depth)

  // If any lower rate passed, so would the one just below this.
  prove every lower in 0..rate { not passes(trace.packets, lower, depth) } by {
    more_still_passes(trace, lower, depth, rate - 1, depth)
  }

  :at_least(rate, if rate == 0 { [] } else { police(trace, rate - 1, depth).drops })
}

// A higher rate never needs a deeper bucket, so this is a binary search. It first climbs from 0, a
// hundredfold at a time, because a rate that's far too low usually fails within a few packets.
fn smallest_rate(trace: Trace, depth: u64) -> u64 {
  require not trace.packets.is_empty()
  proved require passes(trace.packets, u64.max_value(), depth)
  claim passes(trace.packets, result, depth)
  claim result == 0 or not passes(trace.packets, result - 1, depth)

  var low: u64 = 0, high = u64.max_value()
  while low < high {
    // The answer is always from `low` to `high`.
    invariant passes(trace.packets, high, depth)
      and (low == 0 or not passes(trace.packets, low - 1, depth))

    guess = low + u64(min(i128(low) * 100, (high - low) / 2))
    if drops_nothing(trace, guess, depth) { high = guess } else { low = guess + 1 }
  }

  high
}

fn drops_nothing(trace: Trace, rate: u64, depth: u64) -> Bool {
  claim result == passes(trace.packets, rate, depth)

  capacity = microbits(depth)
  var spent = u128.zero
  for index in 0..trace.packets.size {
    invariant capacity.value() - spent.value()
      == tokens_after(trace.packets, rate, depth, index - 1)
    invariant every i in 0..index { shortfall_at(trace.packets, rate, depth, i) <= 0 }

    spent = plus_bytes(after_refill(spent, trace, rate, index), trace.packets[index].size)
    if capacity < spent { return false }
  }

  true
}

// `longest_run` is the most packets that are dropped in a row.
pub data Losses { drops: List<Drop>, bytes: u64, longest_run: Size }

// `spare` is the bytes that the bucket could shrink by, and still pass.
pub type Verdict = passes(spare: u64) | loses(Losses)

// Runs a policer with this rate and depth over the trace.
pub fn check(trace: Trace, rate: u64, depth: u64) -> Verdict {
  require not trace.packets.is_empty()
  claim terminates
  claim (result is :passes(_)) == passes(trace.packets, rate, depth)

  // What's left without the spare bytes is just what a plain rate asks for.
  claim if result is :passes(spare) { depth - spare == depth_for(trace, rate).depth }
  claim if result is :loses(losses) {
    not losses.drops.is_empty() and are_the_losses(losses, trace.packets, rate, depth)
  }

  needed = smallest_depth(trace, rate)
  proof passes_from_the_peak(trace, rate, needed, depth)
  if needed <= depth { :passes(depth - needed) } else { :loses(police(trace, rate, depth)) }
}

// The three answers never contradict each other about whether a policer passes a trace.
pub proof fn answers_agree(trace: Trace, rate: u64, depth: u64) {
  require not trace.packets.is_empty()
  claim (check(trace, rate, depth) is :passes(_)) == (depth_for(trace, rate).depth <= depth)
  claim (check(trace, rate, depth) is :passes(_))
    == (rate_for(trace, depth) is :at_least(least, _) and least <= rate)

  needed = depth_for(trace, rate).depth
  if needed <= depth { more_still_passes(trace, rate, needed, rate, depth) }
  if rate_for(trace, depth) is :at_least(least, _) and least <= rate {
    more_still_passes(trace, least, depth, rate, depth)
  }
}

spec fn are_the_losses(losses: Losses, packets: [Packet], rate: Int, depth: Int) -> Bool {
  lists_the_drops(losses.drops, packets, rate, depth, packets.size)
    and losses.bytes == bytes_dropped(packets, rate, depth, packets.size)
    and losses.longest_run == most_in_a_row(packets, rate, depth, packets.size)
}

// Whether `drops` has each of the first `count` packets that's dropped, once and in order, with its
// shortfall, and has nothing else.
pub spec fn lists_the_drops(
  drops: [Drop],
  packets: [Packet],
  rate: Int,
  depth: Int,
  count: Int,
) -> Bool {
  (every k in 1..drops.size { drops[k - 1].index < drops[k].index })
    and (every drop in drops {
      drop.index < count
        and 0 < drop.shortfall.value() <= microbits_in(u64.max_value())
        and drop.shortfall.value() == shortfall_at(packets, rate, depth, drop.index)
    })
    and (every i in 0..count {
      if shortfall_at(packets, rate, depth, i) > 0 {
        any drop in drops { drop.index == i }
      }
    })
}

// While nothing is dropped, how far a bucket is below full doesn't depend on its depth. So one
// pass finds the most that it's ever below full, and that's the depth that it needs.
fn smallest_depth(trace: Trace, rate: u64) -> u64 {
  require not trace.packets.is_empty()
  claim holds_the_peak(trace.packets, rate, result)

  var spent = u128.zero, peak = u128.zero
  spec var peak_index = 0
  for index in 0..trace.packets.size {
    invariant spent.value() == backlog(trace.packets, rate, index - 1)
    invariant spent.value()
      <= peak.value()
      <= microbits_in(trace.packets[..index].sum(packet => packet.size))
    invariant every i in 0..index { backlog(trace.packets, rate, i) <= peak.value() }
    invariant if index == 0 {
      peak.value() == 0 and peak_index == 0
    } else {
      0 <= peak_index < index and backlog(trace.packets, rate, peak_index) == peak.value()
    }

    spent = plus_bytes(after_refill(spent, trace, rate, index), trace.packets[index].size)
    if peak < spent {
      peak = spent
      spec peak_index = index
    }
  }

  bytes_to_hold(peak)
}

fn police(trace: Trace, rate: u64, depth: u64) -> Losses {
  claim are_the_losses(result, trace.packets, rate, depth)

  capacity = microbits(depth)
  var spent = u128.zero, drops = List<Drop>()
  var bytes: u64 = 0, run: Size = 0, longest_run: Size = 0
  for index in 0..trace.packets.size {
    invariant spent.value() <= capacity.value()
    invariant capacity.value() - spent.value()
      == tokens_after(trace.packets, rate, depth, index - 1)
    invariant drops.size <= index
    invariant lists_the_drops(drops, trace.packets, rate, depth, index)
    invariant bytes == bytes_dropped(trace.packets, rate, depth, index)
    invariant bytes <= trace.packets[..index].sum(packet => packet.size)
    invariant run <= index and run == run_before(trace.packets, rate, depth, index)
    invariant longest_run == most_in_a_row(trace.packets, rate, depth, index)

    spent = after_refill(spent, trace, rate, index)
    needed = plus_bytes(spent, trace.packets[index].size)
    if needed.checked_sub(capacity) is some(shortfall) and shortfall != u128.zero {
      drops.push(Drop { index, shortfall })
      bytes += trace.packets[index].size
      run += 1
      longest_run = max(longest_run, run)
    } else {
      spent = needed
      run = 0
    }
  }

  Losses { drops, bytes, longest_run }
}

// Returns how far the bucket is below full when this packet arrives, if it was `spent` below full
// after the one before. Tokens that don't fit in the bucket are lost.
fn after_refill(spent: U128, trace: Trace, rate: u64, index: Size) -> U128 {
  require index < trace.packets.size

  elapsed = if index == 0 { 0 } else { trace.packets[index].time - trace.packets[index - 1].time }
  spent.checked_sub(u128.mul_wide(rate, elapsed)) else u128.zero
}

fn microbits(bytes: u64) -> U128 { u128.mul_wide(bytes, microbits_per_byte) }

fn plus_bytes(tokens: U128, bytes: u64) -> U128 {
  proved require tokens.value() <= microbits_in(u64.max_value())
  claim result.value() == tokens.value() + microbits_in(bytes)

  tokens.checked_add(microbits(bytes)) else panic("a trace has fewer than 2^64 bytes")
}

// Returns the fewest whole bytes that hold this many microbits.
fn bytes_to_hold(tokens: U128) -> u64 {
  proved require tokens.value() <= microbits_in(u64.max_value())
  claim microbits_in(result - 1) < tokens.value() <= microbits_in(result)

  (whole, rest) = tokens.divmod(microbits(1)) else panic("a byte isn't zero microbits")
  if rest == u128.zero { whole.low } else { whole.low + 1 }
}
