// A pool, and the fixed-point arithmetic of its flows.
//
// A change takes a fixed time to cross a pool. It's then stored behind the check, whose outflow
// grows with the depth:
//
//     depth = stored water / storage        outflow = routing coefficient × depth
//
// Flows and depths count from the steady state before the headgate moved. Time goes in steps of one
// second.

// No sum, product or conversion here or in the steppers may overflow, and that has to be proved.
must not panic

pub const max_flow = 1_000_000
pub const max_hours = 365 * 24
pub const steps_per_hour = 3600

pub type Flow = Int where 0 <= it <= max_flow                    // In L/s.
pub type Step = Int where 0 <= it <= max_hours * steps_per_hour  // Since the headgate moved.

pub type Length = Int where 1 <= it <= 1_000_000         // In metres.
pub type Storage = Int where 1 <= it <= 100_000_000      // In m³ for each metre of depth.
pub type Routing = Decimal(3) where 0.001 <= it <= 1000  // In m³/s for each metre of depth.
pub type WaveSpeed = Decimal(2) where 0.1 <= it <= 20    // In m/s.

// A flow takes 20 bits, so 40 after the point still leave room in an Int.
const fraction_bits = 40
pub const one = 1 << fraction_bits

// A pool's level is the outflow that its depth would drive, in fixed-point L/s. It starts at a
// half, so that dropping its fraction rounds the outflow to the nearest L/s.
pub type Level = Int where 0 <= it < (max_flow + 1) * one
pub const starting_level: Level = one / 2

pub data Pool { travel_steps: Travel, drain_rate: DrainRate }

pub type Travel = Int where 0 <= it <= 10_000_000

// The share of its stored water that a pool lets out in one step, in fixed point. That's also how
// far a litre raises its level.
pub type DrainRate = Int where 1 <= it <= one

// Returns none if the pool would let out more in one step than it holds.
pub fn Pool.of(length: Length, storage: Storage, routing: Routing, speed: WaveSpeed) -> Pool? {
  claim (result is none) == (routing.units > storage * 1000)
  claim if result is some(pool) {
    is_nearest(pool.travel_steps, length * 100, speed.units)
      and is_nearest(pool.drain_rate, routing.units * one, storage * 1000)
  }

  if routing.units > storage * 1000 { return none }
  Pool {
    travel_steps: nearest_quotient(length * 100, speed.units),
    drain_rate: nearest_quotient(routing.units * one, storage * 1000),
  }
}

spec fn is_nearest(quotient: Int, dividend: Int, divisor: Int) -> Bool {
  -divisor < 2 * (quotient * divisor - dividend) <= divisor
}

inline fn nearest_quotient(dividend: Int, divisor: Int) -> Int {
  (dividend + divisor / 2) / divisor
}

pub fn outflow_at(level: Level) -> Flow { level >> fraction_bits }

// What the headgate does, in L/s. It's negative when the gate closes.
pub type FlowChange = Int where -max_flow <= it <= max_flow

// The smallest change in flow that counts as an arrival, in L/s.
pub type Threshold = Int where 1 <= it <= max_flow

// What to watch for at each check, and for how long.
pub data Watch { threshold: Threshold, horizon: Step }

// The step at which a change arrives, or none if it hasn't by the horizon.
pub type Lag = Step?

// A lag in a quarter of the room, for a table that has many.
pub type PackedLag = i32 where -1 <= it <= max_hours * steps_per_hour
pub const no_arrival: PackedLag = -1

pub fn pack(lag: Lag) -> PackedLag {
  claim unpack(result) == lag

  if lag is some(step) { i32(step) } else { no_arrival }
}

pub fn unpack(lag: PackedLag) -> Lag {
  if lag == no_arrival { none } else { Int(lag) }
}

// A change that has reached a check got to every check above it first.
pub spec fn is_in_order(lags: [Lag]) -> Bool {
  every below in 0..lags.size {
    every above in 0..below {
      if lags[below] is some(later) { lags[above] is some(sooner) and sooner < later }
    }
  }
}

// No change arrives before a wave could have crossed every pool on its way.
pub spec fn allows_for_travel(lags: [Lag], chain: [Pool]) -> Bool {
  lags.size <= chain.size and every i in 0..lags.size {
    if lags[i] is some(step) { step > chain[..i + 1].sum(pool => pool.travel_steps) }
  }
}

// Every pool passes a change on within its crossing time and a few of its time constants, one for
// each bit of the threshold. So a lag is only missing if the horizon is sooner than that.
pub spec fn arrives_in_time(lags: [Lag], chain: [Pool], watch: Watch) -> Bool {
  lags.size == chain.size and every i in 0..lags.size {
    latest = longest_passage(chain[..i + 1], watch.threshold)
    if lags[i] is some(step) { step <= latest } else { watch.horizon < latest }
  }
}

pub spec fn longest_passage(chain: [Pool], threshold: Threshold) -> Int {
  chain.sum(pool => pool.travel_steps + threshold.bit_width() * one.ceil_div(pool.drain_rate))
}

// Wherever the other change has arrived, this one has too, and no later.
pub spec fn is_never_later(lags: [Lag], other: [Lag]) -> Bool {
  lags.size == other.size and every i in 0..lags.size {
    if other[i] is some(later) { lags[i] is some(sooner) and sooner <= later }
  }
}
