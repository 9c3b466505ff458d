// The program's own record of the plans in force, past and future.
//
// plan.csv can be rewritten at any time, so only this says what was planned for the minutes that
// are over. Without it, a restart would change water that's already released.
import json { Json }
import ./river { Problem, River }
import ./schedule { Schedule, Step }
import ./units { Flow }

pub const file_name = "kept-plan.json"

// `digest` is that of the plan.csv that was last loaded into them.
pub data Plans { schedules: List<Schedule>, digest: Text }

data Record { digest: Text, dams: List<DamRecord> }
data DamRecord { name: Text, initial: Flow, steps: List<Step> }

Record is Json { is_saved = true }

pub fn encode(plans: Plans, chain: River) -> Text {
  dams = List.filled_by(chain.dams.size, index => {
    plan = plans.schedules[index]
    DamRecord { name: chain.dams[index].name, initial: plan.initial, steps: plan.steps }
  })

  json.encode(Record { digest: plans.digest, dams })
}

pub fn decode(bytes: [u8], chain: River) -> Plans {
  record = json.decode_saved<Record>(bytes) catch e { fail Problem { message: "{e}" } }
  if record.dams.map(each => each.name) != chain.dams.map(each => each.name) {
    fail Problem { message: "it's for other dams. Remove it to start again from plan.csv" }
  }

  schedules = record.dams.map(each => Schedule.steady(each.initial).with_steps(each.steps))
  Plans { schedules, digest: record.digest }
}
