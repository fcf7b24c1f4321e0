// Writes a change in flow, as both the lag table and a plan show it.
import ./pools { FlowChange }

pub fn change_text(change: FlowChange) -> Text {
  claim result == spelled_change(change)

  if change > 0 { "+{change} L/s" } else { "{change} L/s" }
}

pub spec fn spelled_change(change: FlowChange) -> [u8] {
  opaque

  claim result.size <= 25

  (if change > 0 { "+" } else { "" }) + signed_decimal(change) + " L/s"
}
