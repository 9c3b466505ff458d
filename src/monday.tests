// The river that the tests of the screen share. It starts at midnight on a Monday, in UTC.
import ./app { App }
import ./fixtures { app_for }
import ./flow_file
import ./outages
import ./readings_file
import ./river { River }
import ./sample
import ./schedule { Schedule }
import ./units { Thousandths }
import ./watch { Observed, Watch }

pub const midnight = "2027-04-12T00:00:00Z"

// A dam in river.json. With this shape, a metre holds 1 hm³.
pub data Site {
  name: Text = "A",
  shape: Text = "[[0, 0], [10, 10]]",
  lower_level: Thousandths = 2,
  upper_level: Thousandths = 8,
  start_level: Thousandths = 5,
  capacity: Thousandths = 200,
  min_flow: Thousandths = 10,
  travel: Int = 0,
  spread: Int = 0,
}

pub fn river_text(sites: [Site], start: Str = midnight) -> Text {
  dams = sites.map(site => """
    \{"name": "{site.name}", "shape": {site.shape}, "lower_level": {site.lower_level},
      "upper_level": {site.upper_level}, "start_level": {site.start_level},
      "turbine_capacity": {site.capacity}, "min_flow": {site.min_flow},
      "travel_minutes": {site.travel}, "spread_minutes": {site.spread}}
    """)
  `{"name": "", "start": "` + start + `", "dams": [` + dams.join(",") + "]}"
}

pub fn letter(index: Size) -> Text { "ABCDEFGH"[index..index + 1] }

pub fn clock_text(minute: Int) -> Text { "{(minute / 60).zero_pad(2)}:{(minute % 60).zero_pad(2)}" }

// Each row begins with its time of day.
fn monday_csv(header: Str, rows: [Text]) -> Text {
  "{header}\n" + rows.map(row => "2027-04-12T{row[..5]}:00Z{row[5..]}\n").join("")
}

pub fn flows_csv(rows: [Text]) -> Text { monday_csv("time,dam,flow", rows) }

pub fn readings_csv(rows: [Text]) -> Text { monday_csv("time,dam,level,turbine,spill", rows) }

// A row of outages.csv, with times on the first day. `until` may be blank.
pub fn outage(from: Str, until: Str, cells: Str) -> Text {
  [from, until].map(time => if time == "" { "" } else { "2027-04-12T{time}:00Z" }).join(",")
    + ",{cells}"
}

// This leaves 40.
pub const the_outage = "2027-04-12T02:00:00Z,2027-04-12T08:00:00Z,A,160"

fn losses_of(rows: [Text], chain: River) -> List<Schedule> {
  outages.parse("from,until,dam,lost\n{rows.join("\n")}", chain).by_dam
}

// Times of day, and the flow from each.
pub type Plan = List<(Text, Int)>

pub const balanced: Plan = [("00:00", 100)]
pub const flat_out: Plan = [("00:00", 200), ("02:00", 100)]
pub const eases_too_soon: Plan = [("00:00", 200), ("00:40", 100)]
pub const refilling: Plan = [("00:00", 10), ("02:00", 100)]
pub const never_stops_filling: Plan = [("00:00", 10)]

// A plan of 100, but for `flow` from one time of day until another.
pub fn peak(from: Str, until: Str, flow: Int = 200) -> Plan {
  [("00:00", 100), (from, flow), (until, 100)]
}

// A dam like `site` for each plan, called A, B and so on. A row of readings or inflows begins with
// its time of day. Rows of outages are whole.
pub data Setup {
  site: Site = Site {},
  plans: List<Plan> = [balanced],
  readings: List<Text> = [],
  inflows: List<Text> = ["00:00,A,100"],
  outage_rows: List<Text> = [],
}

pub fn Setup.river_json(self) -> Text {
  river_text(List.filled_by(@plans.size, index => Site { ..@site, name: letter(index) }))
}

pub fn Setup.plan_csv(self) -> Text {
  var rows = List<Text>()
  for index, plan in @plans {
    for (from, flow) in plan { rows.push("{from},{letter(index)},{flow}") }
  }

  flows_csv(rows)
}

// Returns the river at 00:10, or at another minute of its first day.
pub fn Setup.open(self, minute: Size = 10) -> App {
  chain = river.parse(@river_json())
  observed = Observed {
    inflows: flow_file.parse_inflows(flows_csv(@inflows), chain).by_dam,
    gauges: readings_file.parse(readings_csv(@readings), chain).by_dam,
    losses: losses_of(@outage_rows, chain),
  }

  plans = flow_file.first_plans(@plan_csv(), chain)
  app_for(Watch.new(chain, plans, observed, chain.start + minute))
}

// Each dam has a level that's read at 00:10 or "", and a plan.
pub fn gauged_river(dams: [(Text, Plan)]) -> App {
  readings = List.filled_by(dams.size, index => "00:10,{letter(index)},{dams[index].0},,")
  Setup { plans: dams.map(dam => dam.1), readings }.open()
}

// Dams that all have the same steady plan and inflow, `minutes` after the start.
pub fn steady_river(
  chain: River,
  plan: Thousandths,
  inflow: Thousandths,
  readings: [Text] = [],
  minutes: Size = 0,
) -> App {
  count = chain.dams.size
  observed = Observed {
    inflows: List.filled(count, Schedule.steady(units.flow_of(inflow))),
    gauges: readings_file.parse(readings_csv(readings), chain).by_dam,
    losses: fixtures.no_losses(count),
  }

  plans = List.filled(count, Schedule.steady(units.flow_of(plan)))
  app_for(Watch.new(chain, plans, observed, chain.start + minutes))
}

pub fn wait_until(edit state: App, time_of_day: Duration) {
  state.set_clock(units.start_of(state.river.chain.start) + time_of_day)
}

// Gives a river that's being followed another version of outages.csv.
pub fn enter_outages(edit state: App, rows: [Text]) {
  state.observe(Observed { ..state.river.observed, losses: losses_of(rows, state.river.chain) })
}

// One of ten times that are ten minutes apart.
pub type Slot = Int where 0 <= it < 10

pub fn overlapping_outages() -> App {
  Setup {
    outage_rows: [outage("02:00", "08:00", "A,120"), outage("04:00", "06:00", "A,120")],
  }.open()
}

// A has the outage, and is an hour above B, which is near its lower limit.
pub fn below_an_outage() -> App {
  followed = Setup { plans: [balanced, balanced], outage_rows: [the_outage] }.open().river
  var chain = copy followed.chain
  chain.dams[0].course.travel = 60
  chain.dams[1].opening = 2_720_000_000
  plans = flow_file.first_plans(
    "time,dam,flow\n2027-04-11T23:00:00Z,A,100\n2027-04-12T00:00:00Z,B,100",
    chain,
  )
  app_for(Watch.new(chain, plans, followed.observed, followed.now()))
}

pub fn sample_with_outage() -> App {
  var state = app_for(sample.watch_sample())
  enter_outages(edit state, [outage("14:00", "22:00", "Alder Gorge,70")])
  state
}
