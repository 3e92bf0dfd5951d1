// What a token-bucket policer does, for the claims in bucket.stet. None of this is built, and its
// arithmetic is exact. Rates are in bits per second, depths in bytes and tokens in microbits.
import ./trace { Packet }

pub spec fn microbits_in(bytes: Int) -> Int { bytes * 8 * 1_000_000 }

// The tokens in the bucket when packet i arrives. It starts full, refills at the rate up to its
// depth, and gives tokens only to a packet that it can pay for in full.
pub spec fn tokens_at(packets: [Packet], rate: Int, depth: Int, i: Int) -> Int {
  if i <= 0 or i >= packets.size { return microbits_in(depth) }

  before = tokens_at(packets, rate, depth, i - 1)
  cost = microbits_in(packets[i - 1].size)
  left = if cost <= before { before - cost } else { before }
  min(microbits_in(depth), left + rate * (packets[i].time - packets[i - 1].time))
}

// The tokens that packet i lacks. It's dropped if this is positive.
pub spec fn shortfall_at(packets: [Packet], rate: Int, depth: Int, i: Int) -> Int {
  if i < 0 or i >= packets.size { return 0 }
  microbits_in(packets[i].size) - tokens_at(packets, rate, depth, i)
}

pub spec fn passes(packets: [Packet], rate: Int, depth: Int) -> Bool {
  every i in 0..packets.size { shortfall_at(packets, rate, depth, i) <= 0 }
}

pub spec fn is_dropped(packets: [Packet], rate: Int, depth: Int, i: Int) -> Bool {
  shortfall_at(packets, rate, depth, i) > 0
}

// The bytes that are dropped from the first `count` packets.
pub spec fn bytes_dropped(packets: [Packet], rate: Int, depth: Int, count: Int) -> Int {
  if count <= 0 or count > packets.size { return 0 }
  last = if is_dropped(packets, rate, depth, count - 1) { packets[count - 1].size } else { 0 }
  bytes_dropped(packets, rate, depth, count - 1) + last
}

// How many packets in a row are dropped, counting back from the last of the first `count`.
pub spec fn run_before(packets: [Packet], rate: Int, depth: Int, count: Int) -> Int {
  if count <= 0 or not is_dropped(packets, rate, depth, count - 1) { return 0 }
  run_before(packets, rate, depth, count - 1) + 1
}

// The most packets in a row that are dropped from the first `count`.
pub spec fn most_in_a_row(packets: [Packet], rate: Int, depth: Int, count: Int) -> Int {
  if count <= 0 { return 0 }
  max(most_in_a_row(packets, rate, depth, count - 1), run_before(packets, rate, depth, count))
}

// A test that needs no bucket: whether the packets from `first` to `last` are more than the
// rate earns between those two, plus one burst.
pub spec fn overruns(packets: [Packet], rate: Int, depth: Int, first: Int, last: Int) -> Bool {
  0 <= first <= last < packets.size
    and microbits_in(packets[first..last + 1].sum(packet => packet.size))
      > microbits_in(depth) + rate * (packets[last].time - packets[first].time)
}
