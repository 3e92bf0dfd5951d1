const terabit = 1_000_000_000_000
const day = 86_400_000_000

fn trace_of(arrivals: [(u64, u64)]) -> Trace {
  var built = Trace.new()
  for (time, size) in arrivals { built.add(Packet { time, size }) }
  built
}

fn drop(index: Size, shortfall: u64) -> Drop { Drop { index, shortfall: U128 { low: shortfall } } }

test "one packet needs its own size, at any rate" (time: u64, rate: u64) {
  expect depth_for(trace_of([(time, 1500)]), rate)
    == DepthNeeded { depth: 1500, drops: [drop(0, 8_000_000)] }
}

test "packets that arrive together need their total" {
  expect depth_for(trace_of([(7, 100), (7, 200)]), terabit)
    == DepthNeeded { depth: 300, drops: [drop(1, 8_000_000)] }
}

test "a fraction of a byte needs a whole one" {
  // In a microsecond, 1 bit/s earns one microbit, and 7,999,999 bit/s just misses a byte.
  link = trace_of([(0, 100), (1, 100)])
  expect depth_for(link, 1) == DepthNeeded { depth: 200, drops: [drop(1, 7_999_999)] }
  expect depth_for(link, 7_999_999) == DepthNeeded { depth: 200, drops: [drop(1, 1)] }
  expect depth_for(link, 8_000_000) == DepthNeeded { depth: 199, drops: [drop(1, 8_000_000)] }
}

test "a dropped packet leaves its tokens for the next" {
  // The last two packets are both at the peak, but only the first of them is dropped.
  link = trace_of([(0, 100), (0, 100), (100, 100)])
  expect depth_for(link, 8_000_000) == DepthNeeded { depth: 200, drops: [drop(1, 8_000_000)] }
}

test "days of silence at a terabit fill the bucket, and no more" {
  link = trace_of([(0, 9000), (30 * day, 9000), (30 * day, 9000)])
  expect depth_for(link, terabit) == DepthNeeded { depth: 18_000, drops: [drop(2, 8_000_000)] }
}

test "a single microbit still counts after days at nearly a terabit" {
  // This rate earns one microbit less than a whole number of bytes in that time.
  size = 100_000_000_000_000_000
  link = trace_of([(0, u64(size)), (3 * day + 1, u64(size))])
  earned = (i128(terabit) - 1) * (3 * day + 1)
  expect earned % 8_000_000 == 7_999_999
  expect depth_for(link, terabit - 1)
    == DepthNeeded { depth: u64(2 * size - earned / 8_000_000), drops: [drop(1, 1)] }
}

test "the largest times, sizes and rates" {
  most = u64.max_value()
  link = trace_of([(0, most - 1), (most, 1)])
  expect depth_for(link, 0) == DepthNeeded { depth: most, drops: [drop(1, 8_000_000)] }
  expect depth_for(link, most) == DepthNeeded { depth: most - 1, drops: [drop(0, 8_000_000)] }
}

// A policer as a textbook gives it, which counts the tokens that are in the bucket.
fn model_drops(packets: [Packet], rate: u64, depth: i128) -> List<Drop> {
  var tokens = depth * 8_000_000, now = packets[0].time, drops = List<Drop>()
  for index, packet in packets {
    tokens = min(depth * 8_000_000, tokens + i128(rate) * (packet.time - now))
    now = packet.time
    cost = i128(packet.size) * 8_000_000
    if cost <= tokens {
      tokens -= cost
    } else {
      drops.push(Drop { index, shortfall: u128.wrap(cost - tokens) })
    }
  }

  drops
}

fn expect_model_agrees(link: Trace, rate: u64) {
  needed = depth_for(link, rate)
  expect model_drops(link.packets, rate, needed.depth).is_empty()
  expect model_drops(link.packets, rate, needed.depth - 1) == needed.drops
  expect not needed.drops.is_empty()
  expect link.packets.all(packet => packet.size <= needed.depth)
}

// Every trace of four packets, with gaps of 0 to 2 microseconds and sizes of 1 to 3 bytes.
fn small_traces() -> List<List<(u64, u64)>> {
  List.filled_by(9.pow(4), code => {
    var arrivals = List<(u64, u64)>(), time: u64 = 0
    for place in 0..4 {
      digit = u64(code / 9.pow(place) % 9)
      time += digit / 3
      arrivals.push((time, digit % 3 + 1))
    }

    arrivals
  })
}

test "every small trace agrees with a plain policer" {
  for rate in [0, 1, 3_000_000, 4_000_000, 8_000_000, 20_000_000] {
    for arrivals in small_traces() { expect_model_agrees(trace_of(arrivals), u64(rate)) }
  }
}

// A packet of 1500 bytes at `start`, and then these, each with its size less one.
fn trace_with_gaps(gaps_and_sizes: [(u32, u16)], start: u64 = 0) -> Trace {
  var arrivals: List<(u64, u64)> = [(start, 1500)], time = start
  for (gap, size) in gaps_and_sizes {
    time += gap
    arrivals.push((time, u64(size) + 1))
  }

  trace_of(arrivals)
}

test "generated traces agree with a plain policer" (start: u32, rest: List<(u32, u16)>, rate: u64) {
  expect_model_agrees(trace_with_gaps(rest, start), rate)
}

test "a burst that holds the whole trace needs no rate at all" {
  link = trace_of([(0, 100), (1, 100)])
  expect rate_for(link, 200) == :at_least(0, [])
  expect rate_for(link, 199) == :at_least(8_000_000, [drop(1, 1)])
}

test "no rate helps packets that arrive together" {
  expect rate_for(trace_of([(0, 1000), (0, 1000), (10, 500)]), each(0, 1999)) == :no_rate(2000)
}

test "the highest rate may be just enough, or just too little" {
  // In 1.6 seconds, each bit per second earns a fifth of a byte.
  size = u64.max_value() / 5
  expect rate_for(trace_of([(0, size), (1_600_000, size)]), size)
    == :at_least(u64.max_value(), [drop(1, 1_600_000)])
  expect rate_for(trace_of([(0, size + 1), (1_600_000, size + 1)]), size + 1) == :no_rate(size + 2)
}

fn expect_rate_agrees(link: Trace, depth: u64) {
  match rate_for(link, depth) {
    :at_least(rate, drops) => {
      expect model_drops(link.packets, rate, depth).is_empty()
      expect depth_for(link, rate).depth <= depth
      if rate > 0 {
        expect not drops.is_empty() and drops == model_drops(link.packets, rate - 1, depth)
        expect depth_for(link, rate - 1).depth > depth
      }
    }
    :no_rate(least_depth) => {
      expect depth < least_depth
      expect model_drops(link.packets, u64.max_value(), least_depth).is_empty()
      expect not model_drops(link.packets, u64.max_value(), least_depth - 1).is_empty()
    }
  }
}

test "the rate for every small trace and burst agrees with a plain policer" {
  for arrivals in small_traces() {
    link = trace_of(arrivals)
    for depth in 0..=link.total_bytes { expect_rate_agrees(link, depth) }
  }
}

test "the rate for a generated trace agrees with a plain policer" (
  rest: List<(u32, u16)>,
  depth: u64,
) {
  link = trace_with_gaps(rest)
  expect_rate_agrees(link, depth)
  expect_rate_agrees(link, depth % link.total_bytes)
}

test "a run of drops ends at a packet that passes" {
  link = trace_of([(0, 9), (0, 1), (0, 8), (0, 7), (0, 6), (0, 1), (0, 5)])
  :loses(losses) = check(link, 0, 2) else panic("most of these packets are too large")
  expect (losses.drops.size, losses.bytes, losses.longest_run) == (5, 35, 3)
}

test "a check of the largest sizes" {
  most = u64.max_value()
  expect check(trace_of([(0, 1)]), most, most) == :passes(most - 1)
  expect check(trace_of([(0, most)]), most, 0) == :loses(Losses {
    drops: [Drop { index: 0, shortfall: u128.mul_wide(most, 8_000_000) }],
    bytes: most,
    longest_run: 1,
  })
}

fn expect_check_agrees(link: Trace, rate: u64, depth: u64) {
  drops = model_drops(link.packets, rate, depth)
  match check(link, rate, depth) {
    :passes(spare) => expect drops.is_empty() and depth - spare == depth_for(link, rate).depth
    :loses(losses) => {
      expect not drops.is_empty() and losses.drops == drops
      expect losses.bytes == drops.sum(each_drop => link.packets[each_drop.index].size)

      var marks = List.filled(link.packets.size, u8(' '))
      for each_drop in drops { marks[each_drop.index] = 'x' }
      expect marks.words().map(run => run.size).max() == losses.longest_run
    }
  }

  expect drops.is_empty() == (rate_for(link, depth) is :at_least(least, _) and least <= rate)
}

test "a check of every small trace agrees with a plain policer, and with the other answers" {
  for arrivals in small_traces() {
    link = trace_of(arrivals)
    for rate in [0, 3_000_000, 8_000_000] {
      for depth in 0..=5 { expect_check_agrees(link, u64(rate), u64(depth)) }
    }
  }
}

test "so does a check of a generated trace" (rest: List<(u32, u16)>, rate: u32, depth: u64) {
  link = trace_with_gaps(rest)
  expect_check_agrees(link, rate, depth)
  expect_check_agrees(link, rate, depth % link.total_bytes)
}
