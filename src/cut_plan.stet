// A dam's plan as outages cut it, which is what the dam follows.
import ./dam { Limits }
import ./model { capacity_left, cut_flow }
import ./river { River }
import ./schedule { Schedule }
import ./units { Flow, Minute }

// `losses` is the capacity that's out.
pub data CutPlan { limits: Limits, plan: read Schedule, losses: read Schedule }

// One minute of a cut plan: what the dam lets out, and what's left of its capacity.
pub data Cut { flow: Flow, left: Flow }

// Returns the cut plan of the dam at `index`.
pub fn CutPlan.new(chain: River, plans: [Schedule], losses: [Schedule], index: Size) -> CutPlan {
  CutPlan { limits: chain.dams[index].limits, plan: plans[index], losses: losses[index] }
}

pub fn CutPlan.at(self, minute: Minute) -> Cut {
  claim result.flow == cut_flow(@limits, @plan.flow_in(minute), @losses.flow_in(minute))
  claim result.left == capacity_left(@limits, @losses.flow_in(minute))

  (planned, lost) = (@plan.at(minute), @losses.at(minute))

  // A bypass carries the minimum flow if need be.
  left = max(@limits.capacity - lost, @limits.min_flow)

  // A kept plan can be above the capacity, and with nothing out it's followed all the same.
  Cut { flow: if lost == 0 { planned } else { min(planned, left) }, left }
}

// Returns the flow in each of the `count` minutes that begin at `from`, and what's left in each.
pub fn CutPlan.ahead(self, from: Minute, count: Size) -> (List<Flow>, List<Flow>) {
  var flows: List<Flow> = List.filled(count, 0), left: List<Flow> = List.filled(count, 0)
  for offset in 0..count {
    cut = @at(from + offset)
    (flows[offset], left[offset]) = (cut.flow, cut.left)
  }

  (flows, left)
}
