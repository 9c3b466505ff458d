// The program's own record of the plans in force, past and future.
//
// plan.csv can be rewritten at any time, so only this says what was planned for the minutes that
// are over. Without it, a restart would change water that's already released.
import codec
import json { Json }
import sha256
import ./problem { Problem }
import ./river { River }
import ./schedule { Schedule, Step }
import ./units { Flow, Minute }

pub const file_name = "kept-plan.json"

// `digest` is that of the plan.csv that was last loaded into them.
pub data Plans { schedules: List<Schedule>, digest: Text }

pub fn digest_of(plan_csv: [u8]) -> Text { codec.hex(sha256.sha256(plan_csv)) }

data Record { digest: Text, dams: List<DamRecord> }
data DamRecord { name: Text, initial: Flow, steps: List<Step> }

Record is Json { is_saved = true }

spec fn Record.is_of(self, plans: Plans, chain: River) -> Bool {
  @digest == plans.digest
    and @dams.size == chain.dams.size
    and @dams.size <= plans.schedules.size
    and every index, each in @dams {
      each.name == chain.dams[index].name
        and each.initial == plans.schedules[index].initial
        and each.steps == plans.schedules[index].steps
    }
}

// Whether `bytes` are a record of `plans`.
pub spec fn holds(bytes: [u8], plans: Plans, chain: River) -> Bool {
  any record: Record { json.spells(bytes, record) and record.is_of(plans, chain) }
}

// Whether each dam has the flow that `saved` gives it, in every minute.
pub spec fn Plans.restores(self, saved: Plans, chain: River) -> Bool {
  @digest == saved.digest
    and @schedules.size == chain.dams.size
    and @schedules.size <= saved.schedules.size
    and every index, plan in @schedules {
      every minute: Minute {
        plan.flow_in(minute) == saved.schedules[index].flow_in(minute)
      }
    }
}

pub fn encode(plans: Plans, chain: River) -> Text {
  claim holds(result, plans, chain)

  dams = List.filled_by(chain.dams.size, index => {
    plan = plans.schedules[index]
    DamRecord { name: chain.dams[index].name, initial: plan.initial, steps: plan.steps }
  })

  json.encode(Record { digest: plans.digest, dams })
}

pub fn decode(bytes: [u8], chain: River) -> Plans {
  // What was saved is accepted, and comes back the same.
  claim every saved: Plans {
    if holds(bytes, saved, chain) { succeeds and result.restores(saved, chain) }
  }

  record = json.decode_saved<Record>(bytes) catch e { fail Problem { message: "{e}" } }
  if record.dams.map(each => each.name) != chain.dams.map(each => each.name) {
    fail Problem { message: "it's for other dams. Remove it to start again from plan.csv" }
  }

  schedules = record.dams.map(each => Schedule.steady(each.initial).with_steps(each.steps))
  Plans { schedules, digest: record.digest }
}
