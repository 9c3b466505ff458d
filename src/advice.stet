// Works out the latest change to one dam's plan that keeps its reservoir within its limits.
//
// Going backwards from the end of the forecast, it finds the band that the reservoir has to be in
// after each minute. Going forwards, it follows the plan until that would leave the band, so the
// first minute that differs from the plan is the deadline.
import ./dam { Gates, Limits, Passage }
import ./units { Flow, Litres }

// Under `floor`, even the minimum flow would later take the reservoir under its lower limit. Over
// `ceiling`, even full generation would later spill. Where the two would cross, the floor wins.
data Band { floor: Litres, ceiling: Litres } where floor <= ceiling

// The turbine flow that's advised for one minute, and what would come of it.
pub data Advised { flow: Flow, passage: Passage }

// Returns the advice for each minute of `inflows`, for a reservoir that now holds `stored`. `left`
// has the most that the turbines can take in each.
pub fn advise(
  limits: Limits,
  stored: Litres,
  inflows: [Litres],
  left: [Flow],
  planned: [Flow],
) -> List<Advised> {
  require planned.size == inflows.size and left.size == inflows.size
  proved require every most in left { limits.is_in_range(most) }
  claim is_sound(limits, stored, inflows, left, planned, result)

  all = bands(limits, inflows, left)
  var advised = List<Advised>(), held = stored
  for at, band in all {
    invariant advised.size == at and held == held_before(stored, advised, at)

    invariant every path: [Int] {
      if is_safe_from_start(limits, stored, inflows, left, path) {
        (at == 0 or all[at - 1].floor <= held <= all[at - 1].ceiling)
          and every minute in advised { is_harmless(limits, minute.passage) }
      }
    }

    flow = steer(limits, band, held + inflows[at], left[at], planned[at])
    passage = limits.pass(held, inflows[at], Gates { turbine: flow })
    advised.push(Advised { flow, passage })
    held = passage.stored
  }

  advised
}

// All that's promised of advice.
pub spec fn is_sound(
  limits: Limits,
  stored: Int,
  inflows: [Litres],
  left: [Flow],
  planned: [Flow],
  advised: [Advised],
) -> Bool {
  planned.size == inflows.size
    and left.size == inflows.size
    and advised.size == inflows.size
    and advised.all(minute => limits.is_in_range(minute.flow))
    and (every at, minute in advised { minute.flow <= left[at] })
    and is_real(limits, stored, inflows, advised)
    and spares_lower_limit(limits, advised)
    and is_in_time(limits, stored, inflows, left, advised)
    and is_not_early(limits, stored, inflows, left, planned, advised)
}

// Each minute is what the dam would really do with the advised flow.
spec fn is_real(limits: Limits, stored: Int, inflows: [Litres], advised: [Advised]) -> Bool {
  every at, minute in advised {
    inflows.get(at) == minute.passage.inflow
      and limits.allows(
        held_before(stored, advised, at),
        Gates { turbine: minute.flow },
        minute.passage,
      )
  }
}

// Nothing more than the minimum flow is ever taken from under the lower limit.
spec fn spares_lower_limit(limits: Limits, advised: [Advised]) -> Bool {
  every minute in advised {
    minute.flow == limits.min_flow or minute.passage.stored >= limits.lower
  }
}

// If any way of running the turbines that are left stays within the limits, so does the advice.
spec fn is_in_time(
  limits: Limits,
  stored: Int,
  inflows: [Litres],
  left: [Flow],
  advised: [Advised],
) -> Bool {
  every path: [Int] {
    if is_safe_from_start(limits, stored, inflows, left, path) {
      every minute in advised { is_harmless(limits, minute.passage) }
    }
  }
}

// It's no earlier than it has to be: after one more minute of the plan, no way does.
spec fn is_not_early(
  limits: Limits,
  stored: Int,
  inflows: [Litres],
  left: [Flow],
  planned: [Flow],
  advised: [Advised],
) -> Bool {
  require planned.size == advised.size
    and inflows.size == advised.size
    and left.size == advised.size

  every path: [Int] {
    every at, minute in advised {
      if minute.flow != planned[at]
          and limits.min_flow <= planned[at] <= left[at]
          and is_safe(limits, inflows, left, at, path) {
        path[at] != held_before(stored, advised, at) + inflows[at] - planned[at]
      }
    }
  }
}

pub spec fn held_before(stored: Int, advised: [Advised], at: Int) -> Int {
  if 0 < at <= advised.size { advised[at - 1].passage.stored } else { stored }
}

pub spec fn is_harmless(limits: Limits, passage: Passage) -> Bool {
  passage.spill == 0 and limits.lower <= passage.stored <= limits.upper
}

// Whatever the limits, a minute that's called harmless leaves water in the reservoir, and gives the
// river all that the turbines were asked for.
pub proof fn running_dry_is_harm(limits: Limits, stored: Int, gates: Gates, passage: Passage) {
  require limits.allows(stored, gates, passage) and is_harmless(limits, passage)
  claim passage.stored > 0 and passage.turbine == gates.turbine
}

// `path` has what's stored at the end of each minute. It's safe if, from the end of minute `from`
// on, it stays within the limits by way of the turbines that are left, and nothing else.
spec fn is_safe(limits: Limits, inflows: [Litres], left: [Flow], from: Int, path: [Int]) -> Bool {
  path.size == inflows.size
    and left.size == inflows.size
    and 0 <= from < path.size
    and every at in from..path.size {
      limits.lower <= path[at] <= limits.upper
        and (at == from or limits.min_flow <= path[at - 1] + inflows[at] - path[at] <= left[at])
    }
}

pub spec fn is_safe_from_start(
  limits: Limits,
  stored: Int,
  inflows: [Litres],
  left: [Flow],
  path: [Int],
) -> Bool {
  is_safe(limits, inflows, left, 0, path)
    and limits.min_flow <= stored + inflows[0] - path[0] <= left[0]
}

// Returns the flow nearest to `planned` that leaves `water` in the band, or as near to it as the
// turbines that are left and the minimum flow allow.
fn steer(limits: Limits, band: Band, water: Litres, left: Flow, planned: Flow) -> Flow {
  in_band = planned.clamp(water - band.ceiling, water - band.floor)
  in_band.clamp(limits.min_flow, left)
}

// Returns the band for the end of each minute.
fn bands(limits: Limits, inflows: [Litres], left: [Flow]) -> List<Band> {
  require left.size == inflows.size
  claim result.size == inflows.size
  claim every band in result { limits.lower <= band.floor and band.ceiling <= limits.upper }
  claim every at in 1..result.size {
    leads_to(limits, result[at - 1], result[at], inflows[at], left[at])
  }

  // No safe way of running the dam leaves the bands.
  claim every path: [Int] {
    every from in 0..result.size {
      if is_safe(limits, inflows, left, from, path) {
        every at in from..result.size { result[at].floor <= path[at] <= result[at].ceiling }
      }
    }
  }

  var all = List.filled(inflows.size, Band { floor: limits.lower, ceiling: limits.upper })
  for at in reverse 1..inflows.size {
    all[at - 1] = band_before(limits, all[at], inflows[at], left[at])
  }

  all
}

fn band_before(limits: Limits, next: Band, inflow: Litres, left: Flow) -> Band {
  floor = (next.floor + limits.min_flow - inflow).clamp(limits.lower, limits.upper)
  Band { floor, ceiling: (next.ceiling + left - inflow).clamp(floor, limits.upper) }
}

// From anywhere in `band`, the turbines can reach `next`, unless the band had to be cut to fit.
spec fn leads_to(limits: Limits, band: Band, next: Band, inflow: Int, left: Int) -> Bool {
  band.floor >= min(next.floor + limits.min_flow - inflow, limits.upper)
    and band.ceiling <= max(next.ceiling + left - inflow, band.floor)
}
