// Sample values that the tests of several modules share.
import ./calendar { Time, Wanted }
import ./canal { Turnout }
import ./orders { Order }
import ./pools { FlowChange, Pool, one }
import ./schedule { Delivery, Timing }

pub const midday: Wanted = calendar.parse("2027-06-14 12:00") else panic("that's a time")

// An order that has been timed by hand. It arrives a second after its move.
pub fn delivery(
  change: FlowChange,
  move: Time,
  wanted: Wanted = midday,
  line: Int = 2,
  pool: Size = 0,
) -> Delivery {
  Delivery {
    order: Order { line, turnout: Turnout { name: "T{pool}", pool }, change, wanted },
    timing: if change == 0 { none } else { Timing { move, arrives: move + 1 } },
  }
}

// The rest is for generated canals. Pools drawn from the whole of their range would take days to
// pass a change on, so a short run of them would show nothing.
pub type SmallChange = Int where -300 <= it <= 300
pub type SmallThreshold = Int where 1 <= it <= 40

type ShortTravel = Int where 0 <= it <= 12
type Tenths = Int where 10 <= it <= 300

pub data QuickPool { travel_steps: ShortTravel, time_constant_tenths: Tenths }
pub data QuickCanal { first: QuickPool, rest: List<QuickPool> }

pub fn QuickPool.pool(self) -> Pool {
  Pool { travel_steps: @travel_steps, drain_rate: one * 10 / @time_constant_tenths }
}

// Has from one to six pools.
pub fn QuickCanal.chain(self) -> List<Pool> {
  [@first.pool()] + @rest.first_items(5).map(quick => quick.pool())
}
