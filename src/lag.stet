// What counts as a change's arrival, and how its lag is stored.
import ./pools { Pool, Step, max_flow, max_hours, one, steps_per_hour }

part proofs/lag_spec

must not panic

// The smallest change in flow that counts as an arrival, in L/s.
pub type Threshold = Int where 1 <= it <= max_flow

// What to watch for at each check, and for how long.
pub data Watch { threshold: Threshold, horizon: Step }

// The step at which a change arrives, or none if it hasn't by the horizon.
pub type Lag = Step?

// A lag in a quarter of the room, for a table that has many.
pub type PackedLag = i32 where -1 <= it <= max_hours * steps_per_hour
pub const no_arrival: PackedLag = -1

pub fn pack(lag: Lag) -> PackedLag {
  claim unpack(result) == lag

  if lag is some(step) { i32(step) } else { no_arrival }
}

pub fn unpack(lag: PackedLag) -> Lag {
  if lag == no_arrival { none } else { Int(lag) }
}
