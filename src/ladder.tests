import ./pools { outflow_at, starting_level }

// The litres at which the ladder has the outflow reach a flow.
fn Ladder.rung(self, flow: Int) -> Int {
  parts = (flow - 1) * @part - @first_spare
  @first_rung + (flow - 1) * @spacing + (parts + @period - 1) / @period
}

fn has_exact_rungs(drain_rate: DrainRate) -> Bool {
  ladder = Ladder.of(drain_rate) else return false
  for flow in 1..=max_size {
    level = starting_level + ladder.rung(flow) * drain_rate
    if outflow_at(level) != flow or outflow_at(level - drain_rate) != flow - 1 { return false }
  }

  true
}

test "a pool that drains a quarter each step has its rungs at 2, 6, 10 litres and so on" {
  expect Ladder.of(one / 4)
    == Ladder { spacing: 4, part: 0, period: 1, first_rung: 2, first_spare: 0 }
}

type TimeConstant = Int where 1 <= it < max_spacing - 1

test "each rung is the first litre at which the level gives that outflow" (
  seconds: TimeConstant,
  fraction: u16,
) {
  expect has_exact_rungs(one * 65_536 / (seconds * 65_536 + fraction))
}

test "a rate that's a hair from a simple fraction keeps its side of it" {
  expect has_exact_rungs(each(one - 1, one / 2, one / 3, one * 2 / 7, one / 1024) + each(-1, 0, 1))
}

test "the slowest pool that has a ladder" {
  expect has_exact_rungs(one / max_spacing + 1)
  expect Ladder.of(each(1, one / max_spacing)) is none
}
