// The river in sample/, which is built in so that the program can be tried without any files.
import ./flow_file
import ./readings_file
import ./river
import ./schedule { Schedule }
import ./watch { Observed, Watch }

const river_json: Str = embed "../sample/river.json"
const plan_csv: Str = embed "../sample/plan.csv"
const inflows_csv: Str = embed "../sample/inflows.csv"
const readings_csv: Str = embed "../sample/readings.csv"

// The morning's releases are on their way by then.
const minutes_in = 6 * 60 + 30

pub fn watch_sample() -> Watch {
  chain = river.parse(river_json)
  plans = flow_file.first_plans(plan_csv, chain)
  observed = Observed {
    inflows: flow_file.parse_inflows(inflows_csv, chain).by_dam,
    gauges: readings_file.parse(readings_csv, chain).by_dam,
    losses: List.filled(chain.dams.size, Schedule.steady(0)),
  }

  Watch.new(chain, plans, observed, chain.start + minutes_in)
}
