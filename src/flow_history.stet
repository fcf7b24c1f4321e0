// How the flow over one check has changed since the headgate moved.
import ./lag { Lag, Threshold }
import ./pools { Flow, FlowChange, Step }

must not panic

// A flow's history is a list of these: it's zero at first, and from each step on it's that flow.
// The flow is the size of the change so far, whether that's a rise or a cut.
pub data FlowPoint { step: Step, flow: Flow }

// After one move of the headgate, each point comes later than the one before, and is no lower.
pub spec fn is_rising(flows: [FlowPoint]) -> Bool {
  every i in 1..flows.size {
    flows[i - 1].step < flows[i].step and flows[i - 1].flow <= flows[i].flow
  }
}

// The model is linear, so a fall in flow is the mirror image of a rise, and has the same lags.
pub fn headgate_flows(change: FlowChange) -> List<FlowPoint> {
  [FlowPoint { step: 0, flow: change.abs() }]
}

pub fn arrival(flows: [FlowPoint], threshold: Threshold) -> Lag {
  claim (result is none) == flows.all(point => point.flow < threshold)
  claim if result is some(step) {
    any point in flows { point.step == step and point.flow >= threshold }
  }

  claim if is_rising(flows) and result is some(step) {
    every point in flows {
      if point.step < step { point.flow < threshold }
    }
  }

  for point in flows {
    if point.flow >= threshold { return point.step }
  }

  none
}
