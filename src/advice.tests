const limits = Limits { lower: 6, upper: 16, min_flow: 2, capacity: 5 }

fn flows_for(stored: Litres, inflows: [Litres], plan: Flow) -> List<Flow> {
  flows_with(List.filled(inflows.size, limits.capacity), stored, inflows, plan)
}

fn flows_with(left: [Flow], stored: Litres, inflows: [Litres], plan: Flow) -> List<Flow> {
  advise(limits, stored, inflows, left, left.map(most => min(plan, most)))
    .map(minute => minute.flow)
}

test "a plan that stays within the limits is left alone" {
  expect flows_for(10, [3, 4, 3, 2], plan: 3) == [3, 3, 3, 3]
}

test "room for a wave is made at the last moment" {
  expect flows_for(16, [2, 2, 2, 2, 9, 6, 2], plan: 2) == [2, 2, 4, 5, 5, 5, 2]
}

test "a small spill doesn't hide a flood behind it that needs an earlier start" {
  expect flows_for(16, [2, 2, 3, 2, 14], plan: 2) == [3, 5, 5, 5, 5]
}

test "a flood that can't be held takes the reservoir down to its lower limit and no further" {
  expect flows_for(10, [2, 2, 2, 2, 40], plan: 2) == [2, 2, 3, 5, 5]
}

test "water is held back in time to keep the minimum flow through a dry spell" {
  expect flows_for(14, [3, 3, 3, 0, 0], plan: 5) == [5, 5, 3, 2, 2]
}

test "the minimum flow goes on under the lower limit" {
  expect flows_for(5, [0, 0], plan: 5) == [2, 2]
}

test "a reservoir over its upper limit is brought back at once" {
  expect flows_for(20, [2, 2, 2], plan: 2) == [5, 3, 2]
}

test "room is made before an outage, and with what it leaves" {
  expect flows_with([5, 5, 5, 2, 2], 16, [4, 4, 4, 4, 3], plan: 4) == [5, 5, 5, 2, 2]
  expect flows_with([5, 5, 3, 3, 5], 16, [2, 2, 2, 5, 2], plan: 2) == [2, 3, 3, 3, 2]
}

// What follows is a model that tries every possible schedule, and knows nothing of bands.

type SmallInflow = Int where 0 <= it <= 11
type SmallPlan = Int where 2 <= it <= 5
type SmallStore = Int where 0 <= it <= 16

// How far the reservoir is under its lower limit, added up over the minutes, and then what's
// spilled. The first matters more.
type Harm = (Int, Int)

// Returns what's stored after one minute, and the harm that was done in it.
fn after_minute(stored: Int, inflow: Int, flow: Int) -> (Int, Harm) {
  left = max(stored + inflow - flow, 0)
  (min(left, 16), (max(6 - left, 0), max(left - 16, 0)))
}

// Returns the least harm that's possible when the first minutes have the flows `fixed`.
fn least_harm(stored: Int, inflows: [Litres], left: [Flow], fixed: [Flow]) -> Harm {
  var from_here: List<Harm> = List.filled(17, (0, 0))
  for at, inflow in reverse inflows {
    choices: List<Int> = if at < fixed.size {
      [fixed[at]]
    } else {
      [2, 3, 4, 5].filter(flow => flow <= left[at])
    }

    from_here = List.filled_by(
      17,
      held => choices
          .map(flow => {
            (next, harm) = after_minute(held, inflow, flow)
            (harm.0 + from_here[next].0, harm.1 + from_here[next].1)
          })
          .min()
        else panic("there's a choice"),
    )
  }

  from_here[stored]
}

test "no schedule does less harm, and no change could wait" (
  stored: SmallStore,
  minutes: [(SmallInflow, SmallPlan, SmallPlan)],
  has_outages: Bool,
) {
  inflows: List<Litres> = minutes.first_items(30).map(minute => minute.0)
  left: List<Flow> = minutes.first_items(30).map(minute => if has_outages { minute.2 } else { 5 })
  planned: List<Flow> = List.filled_by(left.size, at => min(minutes[at].1, left[at]))
  advised = advise(limits, stored, inflows, left, planned)
  flows = advised.map(minute => minute.flow)
  least = least_harm(stored, inflows, left, [])
  expect least_harm(stored, inflows, left, flows) == least

  for at in 0..flows.size {
    if flows[at] == planned[at] { continue }

    // An empty reservoir is as empty whatever is asked of it.
    is_empty = advised[at].passage.stored == 0
    expect is_empty or least_harm(stored, inflows, left, flows[..at] + [planned[at]]) > least
  }
}
