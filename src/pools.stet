// The limits on flows and times, a pool, and the fixed-point arithmetic of its flows.
//
// A change takes a fixed time to cross a pool. It's then stored behind the check, whose outflow
// grows with the depth:
//
//     depth = stored water / storage        outflow = routing coefficient × depth
//
// Flows and depths count from the steady state before the headgate moved. Time goes in steps of one
// second.

// No sum, product or conversion here or in the steppers may overflow, and that has to be proved.
must not panic

pub const max_flow = 1_000_000
pub const max_hours = 365 * 24
pub const steps_per_hour = 3600

pub type Flow = Int where 0 <= it <= max_flow                    // In L/s.
pub type Step = Int where 0 <= it <= max_hours * steps_per_hour  // Since the headgate moved.

pub type Length = Int where 1 <= it <= 1_000_000         // In metres.
pub type Storage = Int where 1 <= it <= 100_000_000      // In m³ for each metre of depth.
pub type Routing = Decimal(3) where 0.001 <= it <= 1000  // In m³/s for each metre of depth.
pub type WaveSpeed = Decimal(2) where 0.1 <= it <= 20    // In m/s.

// A flow takes 20 bits, so 40 after the point still leave room in an Int.
const fraction_bits = 40
pub const one = 1 << fraction_bits

// A pool's level is the outflow that its depth would drive, in fixed-point L/s. It starts at a
// half, so that dropping its fraction rounds the outflow to the nearest L/s.
pub type Level = Int where 0 <= it < (max_flow + 1) * one
pub const starting_level: Level = one / 2

pub data Pool { travel_steps: Travel, drain_rate: DrainRate }

pub type Travel = Int where 0 <= it <= 10_000_000

// The share of its stored water that a pool lets out in one step, in fixed point. That's also how
// far a litre raises its level.
pub type DrainRate = Int where 1 <= it <= one

// Returns none if the pool would let out more in one step than it holds.
pub fn Pool.of(length: Length, storage: Storage, routing: Routing, speed: WaveSpeed) -> Pool? {
  claim (result is none) == (routing.units > storage * 1000)
  claim if result is some(pool) {
    is_nearest(pool.travel_steps, length * 100, speed.units)
      and is_nearest(pool.drain_rate, routing.units * one, storage * 1000)
  }

  if routing.units > storage * 1000 { return none }
  Pool {
    travel_steps: nearest_quotient(length * 100, speed.units),
    drain_rate: nearest_quotient(routing.units * one, storage * 1000),
  }
}

spec fn is_nearest(quotient: Int, dividend: Int, divisor: Int) -> Bool {
  -divisor < 2 * (quotient * divisor - dividend) <= divisor
}

inline fn nearest_quotient(dividend: Int, divisor: Int) -> Int {
  (dividend + divisor / 2) / divisor
}

pub fn outflow_at(level: Level) -> Flow { level >> fraction_bits }

// What the headgate does, in L/s. It's negative when the gate closes.
pub type FlowChange = Int where -max_flow <= it <= max_flow
