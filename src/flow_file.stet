// Reads plan.csv and inflows.csv. A row gives a dam's flow from a time until that dam's next row.
import csv
import ./csv_file { Parsed }
import ./problem { Problem }
import ./river { River }
import ./schedule { Schedule, Step }
import ./units { Cumecs, Minute }

pub const plan_name = "plan.csv"

data Row is csv.Csv { time: Moment, dam: Text, flow: Cumecs }

// Whether there are steps for each dam, and it can keep to all of them.
pub spec fn are_in_range(by_dam: [List<Step>], chain: River) -> Bool {
  by_dam.size == chain.dams.size and every index, steps in by_dam {
    every step in steps { chain.dams[index].limits.is_in_range(step.flow) }
  }
}

// Returns each dam's steps, in order of time. A flow that the dam can't keep to is refused.
pub fn parse_plan(bytes: [u8], chain: River) -> List<List<Step>> {
  claim if succeeds { are_in_range(result, chain) }

  parse(bytes, chain, (site, step) => {
    if step.flow > site.limits.capacity {
      fail Problem { message: "that's more than the turbines of {site.name} can take" }
    }

    if step.flow < site.limits.min_flow {
      fail Problem { message: "that's under the minimum flow of {site.name}" }
    }
  })
}

// Returns each dam's plan. Before its first row, a dam releases its minimum flow.
pub fn first_plans(bytes: [u8], chain: River) -> List<Schedule> {
  claim if succeeds {
    result.size == chain.dams.size and every index, plan in result {
      every minute: Minute { chain.dams[index].limits.is_in_range(plan.at(minute)) }
    }
  }

  steps = parse_plan(bytes, chain)
  List.filled_by(steps.size, index => {
    Schedule.steady(chain.dams[index].limits.min_flow).with_steps(steps[index])
  })
}

// Returns what reaches each reservoir other than from the dam above.
pub fn parse_inflows(bytes: [u8], chain: River) -> Parsed<Schedule> {
  by_dam = parse(bytes, chain, (_, _) => {})
  Parsed {
    by_dam: by_dam.map(steps => Schedule.steady(0).with_steps(steps)),
    has_rows: by_dam.any(steps => not steps.is_empty()),
  }
}

fn parse(bytes: [u8], chain: River, check: fn(river.Dam, Step) fails Problem) -> List<List<Step>> {
  var by_dam = List.filled(chain.dams.size, List<Step>())
  csv_file.each_row<Row>(bytes, row => {
    index = chain.position_of(row.dam)
    step = Step { from: units.minute_of(row.time), flow: units.flow_of(row.flow) }
    check(chain.dams[index], step)
    by_dam[index].push(step)
  })

  // The sort is stable, so of two rows for one minute, the later one counts.
  for edit steps in by_dam { steps.sort_by_int(step => step.from) }
  by_dam
}
