// One pool under a batch of changes, each in its own vector lane, for one slice of time.
import masks
import cpu/simd512
import ./ladder { Ladder }

pub const lanes = 64
pub type Row = [i16; lanes]

pub const slice_steps = 1680

pub type BatchPool {
  ladder: Ladder,
  room: Row,                 // The litres that it can gain before its outflow rises.
  spare: [u16; lanes],       // That of the next rung.
  pub readonly excess: Row,  // Its inflow less its outflow, in L/s.
  peak: i16,                 // The most excess in any lane.
}

pub fn BatchPool.new(ladder: Ladder, inflow: Row) -> BatchPool {
  BatchPool {
    ladder,
    room: [ladder.first_rung - 1; lanes],
    spare: [ladder.first_spare; lanes],
    excess: inflow,
    peak: highest(inflow),
  }
}

// Nothing will change here until the inflow does.
pub fn BatchPool.is_settled(self) -> Bool { @peak == 0 }

// How the flow over a check rises in a slice. Each row has the L/s that it gains in one step.
pub type Rises { rows: List<Row>, pub readonly is_steady: Bool }

pub fn Rises.new() -> Rises {
  Rises { rows: List.filled(slice_steps, [0; lanes]), is_steady: true }
}

pub fn Rises.clear(edit self) { @is_steady = true }

// The step in the slice by which a lane's flow has risen by so much.
pub fn Rises.step_of(self, lane: Size, rise: Int) -> Int {
  var risen = 0
  for step, row in @rows {
    risen += row[lane]
    if risen >= rise { return step }
  }

  panic("the flow rises that far in this slice")
}

// Runs the pool for a slice, and replaces its inflow's rises with its outflow's.
pub fn BatchPool.advance(edit self, edit rises: Rises) {
  if rises.is_steady { rises.rows.fill([0; lanes]) }
  rises.is_steady = @take_steps(edit rises.rows) == 0
}

// Takes a step for each row of rises. Returns the most that any outflow rose in one.
simd fn BatchPool.take_steps(edit self, edit rows: [Row]) -> Int {
  simd512.enable()
  Ladder { spacing, part, period, .. } = @ladder
  var room = @room, excess = @excess, spare = @spare, most: Row = [0; lanes]
  for edit row in rows {
    for l in 0..lanes {
      excess[l] += row[l]
      room[l] -= excess[l]
    }

    var count: Row = [0; lanes]
    while masks.bitmask_x64(l => room[l] < 0) != 0 {
      for l in 0..lanes {
        if room[l] < 0 {
          is_longer = spare[l] < part
          room[l] += spacing + i16(is_longer)
          spare[l] = if is_longer { spare[l] + (period - part) } else { spare[l] - part }
          count[l] += 1
        }
      }
    }

    for l in 0..lanes {
      excess[l] -= count[l]
      most[l] = max(most[l], count[l])
    }

    row = count
  }

  (@room, @excess, @spare, @peak) = (room, excess, spare, highest(excess))
  highest(most)
}

inline fn highest(row: Row) -> i16 {
  var most: i16 = 0
  for l in 0..lanes { most = max(most, row[l]) }
  most
}
