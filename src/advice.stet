// Works out the latest change to one dam's plan that keeps its reservoir within its limits.
//
// Going backwards from the end of the forecast, it finds the band that the reservoir has to be in
// after each minute. Going forwards, it follows the plan until that would leave the band, so the
// first minute that differs from the plan is the deadline.
import ./dam { Gates, Limits, Passage }
import ./units { Flow, Litres }

// Under `floor`, even the minimum flow would later take the reservoir under its lower limit. Over
// `ceiling`, even full generation would later spill. Where the two would cross, the floor wins.
data Band { floor: Litres, ceiling: Litres } where floor <= ceiling

// The turbine flow that's advised for one minute, and what would come of it.
pub data Advised { flow: Flow, passage: Passage }

// Returns the advice for each minute of `inflows`, for a reservoir that now holds `stored`.
pub fn advise(limits: Limits, stored: Litres, inflows: [Litres], planned: [Flow]) -> List<Advised> {
  require planned.size == inflows.size
  claim result.size == inflows.size
  claim every minute in result { limits.min_flow <= minute.flow <= limits.capacity }

  var advised = List<Advised>(), held = stored
  for at, band in bands(limits, inflows) {
    flow = steer(limits, band, held + inflows[at], planned[at])
    passage = limits.pass(held, inflows[at], Gates { turbine: flow })
    advised.push(Advised { flow, passage })
    held = passage.stored
  }

  advised
}

// Returns the flow nearest to `planned` that leaves `water` in the band, or as near to it as the
// turbines and the minimum flow allow.
fn steer(limits: Limits, band: Band, water: Litres, planned: Flow) -> Flow {
  in_band = planned.clamp(water - band.ceiling, water - band.floor)
  in_band.clamp(limits.min_flow, limits.capacity)
}

// Returns the band for the end of each minute.
fn bands(limits: Limits, inflows: [Litres]) -> List<Band> {
  var all = List.filled(inflows.size, Band { floor: limits.lower, ceiling: limits.upper })
  for at in reverse 1..inflows.size { all[at - 1] = band_before(limits, all[at], inflows[at]) }
  all
}

fn band_before(limits: Limits, next: Band, inflow: Litres) -> Band {
  floor = (next.floor + limits.min_flow - inflow).clamp(limits.lower, limits.upper)
  Band { floor, ceiling: (next.ceiling + limits.capacity - inflow).clamp(floor, limits.upper) }
}
