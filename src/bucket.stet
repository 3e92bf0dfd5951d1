// The token bucket: which packets it drops, and how deep it has to be to drop none.
//
// Tokens are counted in microbits, because a rate in bits per second earns that many microbits in
// each microsecond. So no count is ever a fraction.
import u128 { U128 }
import ./trace { Trace }

const microbits_per_byte = 8_000_000

// `index` is the packet's position in its trace, and `shortfall` is the microbits that it lacked.
pub data Drop { index: Size, shortfall: U128 }

// `depth` is in bytes, and `drops` are the packets that a bucket one byte smaller drops.
pub data Sizing { depth: u64, drops: List<Drop> }

// Finds the smallest bucket that passes the trace at `rate` bits per second.
pub fn size_for(trace: Trace, rate: u64) -> Sizing {
  require not trace.packets.is_empty()

  depth = smallest_depth(trace, rate)
  Sizing { depth, drops: dropped_packets(trace, rate, depth - 1) }
}

// While nothing is dropped, how far a bucket is below full doesn't depend on its depth. So one
// pass finds the most that it's ever below full, and that's the depth that it needs.
fn smallest_depth(trace: Trace, rate: u64) -> u64 {
  var spent = u128.zero, peak = u128.zero
  for index in 0..trace.packets.size {
    spent = plus_bytes(after_refill(spent, trace, rate, index), trace.packets[index].size)
    if peak < spent { peak = spent }
  }

  bytes_to_hold(peak)
}

fn dropped_packets(trace: Trace, rate: u64, depth: u64) -> List<Drop> {
  capacity = microbits(depth)
  var spent = u128.zero, drops = List<Drop>()
  for index in 0..trace.packets.size {
    spent = after_refill(spent, trace, rate, index)
    needed = plus_bytes(spent, trace.packets[index].size)
    if needed.checked_sub(capacity) is some(shortfall) and shortfall != u128.zero {
      drops.push(Drop { index, shortfall })
    } else {
      spent = needed
    }
  }

  drops
}

// Returns how far the bucket is below full when this packet arrives, if it was `spent` below full
// after the one before. Tokens that don't fit in the bucket are lost.
fn after_refill(spent: U128, trace: Trace, rate: u64, index: Size) -> U128 {
  require index < trace.packets.size

  elapsed = if index == 0 { 0 } else { trace.packets[index].time - trace.packets[index - 1].time }
  spent.checked_sub(u128.mul_wide(rate, elapsed)) else u128.zero
}

fn microbits(bytes: u64) -> U128 { u128.mul_wide(bytes, microbits_per_byte) }

fn plus_bytes(tokens: U128, bytes: u64) -> U128 {
  tokens.checked_add(microbits(bytes)) else panic("a trace has fewer than 2^64 bytes")
}

// Returns the fewest whole bytes that hold this many microbits.
fn bytes_to_hold(tokens: U128) -> u64 {
  (whole, rest) = tokens.divmod(microbits(1)) else panic("a byte isn't zero microbits")
  if rest == u128.zero { whole.low } else { whole.low + 1 }
}
