// Why a running total over the times of the moves is the sum of all that has moved.
part of headgate

spec fn is_still(deliveries: [Delivery], after: Int, before: Int) -> Bool {
  every delivery in deliveries {
    if delivery.timing is some(timing) { timing.move <= after or timing.move >= before }
  }
}

proof fn nothing_moves_before_1970(deliveries: [Delivery], first_flow: Flow) {
  claim moved_by(deliveries, -1) == 0, is_in_range_before(0, deliveries, first_flow)
}

proof fn holds_until(deliveries: [Delivery], from: Int, to: Int, first_flow: Flow) {
  require from < to, is_still(deliveries, from, to)
  require is_in_range_before(from + 1, deliveries, first_flow)
  claim is_in_range_before(to, deliveries, first_flow)
  claim moved_by(deliveries, to) == moved_by(deliveries, from) + moved_at(deliveries, to)
}

proof fn holds_forever(deliveries: [Delivery], from: Int) {
  require every delivery in deliveries {
    if delivery.timing is some(timing) { timing.move <= from }
  }

  claim every now: Int {
    now < from or moved_by(deliveries, now) == moved_by(deliveries, from)
  }
}
