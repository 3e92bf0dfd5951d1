// What can be asked about a trace.

// Rates are in bits per second, and depths in bytes.
pub type Question =
  | depth_at(rate: u64)           // RATE
  | rate_for(depth: u64)          // burst SIZE
  | check(rate: u64, depth: u64)  // check RATE SIZE
