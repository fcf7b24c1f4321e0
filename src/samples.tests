// Types for generated canals. Pools drawn from the whole of their range would take days to pass a
// change on, so a short run of them would show nothing.
import ./pools { Pool, one }

pub type SmallChange = Int where -300 <= it <= 300
pub type SmallThreshold = Int where 1 <= it <= 40

type ShortTravel = Int where 0 <= it <= 12
type Tenths = Int where 10 <= it <= 300

pub data QuickPool { travel_steps: ShortTravel, time_constant_tenths: Tenths }
pub data QuickCanal { first: QuickPool, rest: List<QuickPool> }

pub fn QuickPool.pool(self) -> Pool {
  Pool { travel_steps: @travel_steps, drain_rate: one * 10 / @time_constant_tenths }
}

// Has from one to six pools.
pub fn QuickCanal.chain(self) -> List<Pool> {
  [@first.pool()] + @rest.first_items(5).map(quick => quick.pool())
}
