import ./calendar
import ./canal { Turnout }
import ./pools { one }
import ./reference
import ./samples { QuickCanal, SmallChange }

// Each of these pools passes the whole of a change on in 15 minutes.
const two_pools: List<Pool> = List.filled(2, Pool { travel_steps: 899, drain_rate: one })

const usual = Rules {
  share: 90,
  interval: 15,
  shift: shifts.all_day,
  horizon: 3600,
  stepper: :fast,
}

fn order_at(line: Int, pool: Size, change: FlowChange, clock: Str) -> Order {
  wanted = calendar.parse("2000-01-01 {clock}") else panic("that's a time")
  Order { line, turnout: Turnout { name: "T{pool}", pool }, change, wanted }
}

fn shift_of(text: Str) -> Shift { Shift.read(text) else panic("that's a shift") }

fn move_for(
  change: FlowChange,
  clock: Str,
  interval: Interval = 15,
  shift: Str = "00:00-23:59",
) -> Text? {
  rules = Rules { ..usual, interval, shift: shift_of(shift) }
  deliveries = build(two_pools, [order_at(2, 0, change, clock)], rules)
  deliveries[0].timing.map(timing => calendar.to_the_minute(timing.move))
}

test "a need is rounded up, and a cut arrives when a litre of it is gone" {
  expect (threshold(200, 90), threshold(-200, 90)) == (180, 21)
  expect (threshold(85, 90), threshold(-85, 90)) == (77, 9)
  expect (threshold(1, 50), threshold(-1, 50)) == (1, 1)
  expect (threshold(1_000_000, 100), threshold(-1_000_000, 100)) == (1_000_000, 1)
}

test "an order may arrive just when it's wanted" {
  expect move_for(each(5, -5), "12:00") == "2000-01-01 11:45"
}

test "otherwise a rise comes before then, and a cut after" {
  clock = each("12:01", "12:14")
  expect move_for(5, clock) == "2000-01-01 11:45"
  expect move_for(-5, clock) == "2000-01-01 12:00"
}

test "a move may fall on another day, even before 2000" {
  expect move_for(5, "00:14", 1440) == "1999-12-31 00:00"
  expect move_for(-5, "00:16", 1440) == "2000-01-02 00:00"
}

test "a move at either end of the shift is kept" {
  expect move_for(each(5, -5), "06:15", shift: "06:00-18:00") == "2000-01-01 06:00"
  expect move_for(each(5, -5), "18:15", shift: "06:00-18:00") == "2000-01-01 18:00"
}

test "outside the shift, a rise moves earlier and a cut later, whichever shift is nearer" {
  // These would move just after one shift, midway between two, and just before the next.
  clock = each("06:30", "14:15", "22:00")
  expect move_for(5, clock, shift: "22:00-06:00") == "2000-01-01 06:00"
  expect move_for(-5, clock, shift: "22:00-06:00") == "2000-01-01 22:00"
}

test "a shift's ends needn't be multiples of the interval" {
  expect move_for(5, "06:29", shift: "06:10-17:50") == "1999-12-31 17:45"
  expect move_for(-5, "18:01", shift: "06:10-17:50") == "2000-01-02 06:15"
}

test "a shift needs a multiple of the interval, which may be at an end or at midnight" {
  expect allows_a_move(
    60,
    shift_of(each("06:00-06:50", "06:10-07:00", "07:00-07:00", "06:50-06:10")),
  )
  expect not allows_a_move(60, shift_of(each("06:01-06:59", "07:01-07:01", "23:01-23:59")))
  expect allows_a_move(1440, shift_of(each("23:59-00:00", "00:00-00:00", "23:00-01:00")))
  expect not allows_a_move(1440, shift_of("00:01-23:59"))
}

test "an order of zero has no move" { expect move_for(0, "12:00") is none }

test "the first order in the file whose lag is beyond the horizon is refused" {
  orders = [
    order_at(2, 1, 0, "09:00"),
    order_at(3, 0, 5, "09:00"),
    order_at(4, 1, 5, "09:00"),
    order_at(5, 1, -5, "08:00"),
  ]
  expect build(two_pools, orders, Rules { ..usual, horizon: 1799 }) fails BeyondHours { line: 4 }
  expect build(two_pools, orders, Rules { ..usual, horizon: 1800 }).size == 4
}

test "orders go from the headgate down, then by when they're wanted, then as in the file" {
  orders = [
    order_at(2, 1, 5, "08:00"),
    order_at(3, 0, 9, "10:00"),
    order_at(4, 0, 0, "10:00"),
    order_at(5, 0, 7, "10:00"),
    order_at(6, 0, -5, "09:00"),
  ]
  expect build(two_pools, orders, usual).map(delivery => delivery.order.line) == [6, 3, 4, 5, 2]
}

// Walks the clock from the shift's start to its end.
fn plain_allowed_minutes(interval: Interval, shift: Shift) -> Set<Int> {
  var allowed = Set<Int>(), minute: Int = shift.start / 60
  loop {
    if minute % interval == 0 { allowed.add(minute) }
    if minute == shift.end / 60 { return allowed }
    minute = (minute + 1) % 1440
  }
}

// Counts up to the need, and then tries each minute of three days in turn.
fn plain_timing(chain: [Pool], order: Order, rules: Rules) -> Timing? {
  size = order.change.abs()
  if size == 0 { return none }
  var need = 0
  while need * 100 < size * rules.share { need += 1 }
  arrival = if order.change > 0 { need } else { size - need + 1 }
  watch = Watch { threshold: arrival, horizon: rules.horizon }
  lag = reference.lags(chain, order.change, watch)[order.turnout.pool] else panic("it's quick")

  allowed = plain_allowed_minutes(rules.interval, rules.shift)
  var best: Timing? = none
  for move in order.wanted - 36 * 3600..order.wanted + 36 * 3600 by 60 {
    if not allowed.has(move / 60 % 1440) { continue }
    timing = Timing { move, arrives: move + lag }
    if order.change > 0 and timing.arrives <= order.wanted { best = timing }
    if order.change < 0 and timing.arrives >= order.wanted { return timing }
  }

  best
}

data DrawnOrder { place: u8, change: SmallChange, minute: u8 }
type Minute = Int where 0 <= it < 1440

test "each order has the timing that a plain search finds for it alone" (
  canal: QuickCanal,
  drawn: List<DrawnOrder>,
  share: Share,
  interval_choice: u8,
  start: Minute,
  end: Minute,
  stepper: Stepper,
) {
  chain = canal.chain()
  intervals: List<Interval> = [1, 2, 9, 15, 32, 90, 1440]
  interval = intervals[Int(interval_choice) % intervals.size]
  shift = each(shifts.all_day, Shift { start: start * 60, end: end * 60 })
  expect allows_a_move(interval, shift) == not plain_allowed_minutes(interval, shift).is_empty()
  if not allows_a_move(interval, shift) { return }
  rules = Rules { share, interval, shift, horizon: 1500, stepper }
  var orders = List<Order>()
  for line, one_drawn in drawn.first_items(5) {
    order = order_at(line, Int(one_drawn.place) % chain.size, one_drawn.change, "22:00")
    orders.push(Order { ..order, wanted: order.wanted + 60 * Int(one_drawn.minute) })
  }

  expect build(chain, orders, rules).sorted_by(delivery => delivery.order.line)
    == orders.map(order => Delivery { order, timing: plain_timing(chain, order, rules) })
}
