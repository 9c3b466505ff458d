// What happens at one dam in one minute.
import ./units { Flow, Litres }

// `lower` and `upper` are what the reservoir holds at its two limits, and `capacity` is the most
// that the turbines can take. An empty reservoir is always under its lower limit.
pub data Limits { lower: Litres, upper: Litres, min_flow: Flow, capacity: Flow }
  where 0 < lower <= upper and min_flow <= capacity

// The way in which a reservoir is outside its limits.
pub type Breach = over | under

// A reservoir that's exactly at a limit is within it.
pub fn Limits.breach(self, stored: Litres) -> Breach? {
  if stored > @upper { :over } else if stored < @lower { :under } else { none }
}

// Whether the turbines can take `flow`, and it keeps the river at its minimum flow or above.
pub spec fn Limits.is_in_range(self, flow: Int) -> Bool { @min_flow <= flow <= @capacity }

// What a dam is known or meant to let out. If the spill isn't gauged, it's worked out.
pub data Gates { turbine: Flow, spill: Flow? = none }

// One minute at a dam. `stored` is what the reservoir holds at the end of it.
pub data Passage { inflow: Litres, turbine: Litres, spill: Litres, stored: Litres }

pub fn Passage.released(self) -> Litres { @turbine + @spill }

// Whether `passage` is what a dam that held `stored` does with its inflow. Only one is.
pub spec fn Limits.allows(self, stored: Int, gates: Gates, passage: Passage) -> Bool {
  water = stored + passage.inflow
  passage.stored + passage.turbine + passage.spill == water
    and passage.turbine == min(gates.turbine, water)
    and match gates.spill {
      some(gauged) => passage.spill == min(gauged, water - passage.turbine)
      none => passage.stored == min(water - passage.turbine, max(@upper, stored))
    }
}

// The dam lets out what `gates` says for as long as there's water, even under the lower limit. It
// spills whatever would raise it past the upper limit. A reservoir that's already past that limit
// rises no further, but isn't emptied down to it in a single minute, which no spillway could do.
pub fn Limits.pass(self, stored: Litres, inflow: Litres, gates: Gates) -> Passage {
  claim result.inflow == inflow and @allows(stored, gates, result)

  turbine = min(gates.turbine, stored + inflow)
  left = stored + inflow - turbine
  spill = if gates.spill is some(gauged) {
    min(gauged, left)
  } else {
    max(left - max(@upper, stored), 0)
  }

  Passage { inflow, turbine, spill, stored: left - spill }
}
