// A flow that changes in steps over time, such as a dam's plan or a forecast of its inflow.
import ./units { Flow, Minute }

pub data Step { from: Minute, flow: Flow }

// `initial` is the flow before the first step.
pub type Schedule { pub readonly initial: Flow, pub readonly steps: List<Step> = [] }
  claim every i in 0..@steps.size {
    every j in 0..i { @steps[j].from < @steps[i].from }
  }

pub fn Schedule.steady(flow: Flow) -> Schedule { Schedule { initial: flow } }

// The flow of the latest step that has begun by `minute`.
pub spec fn Schedule.flow_in(self, minute: Int) -> Flow {
  @steps.last_where(step => step.from <= minute)?.flow else @initial
}

pub fn Schedule.at(self, minute: Minute) -> Flow {
  claim result == @flow_in(minute)

  begun = @steps.partition_point(step => step.from <= minute)
  if begun == 0 { @initial } else { @steps[begun - 1].flow }
}

// Returns the flow in each of the `count` minutes that begin at `from`.
pub fn Schedule.flows(self, from: Minute, count: Size) -> List<Flow> {
  claim result.size == count and every offset, flow in result { flow == @flow_in(from + offset) }

  List.filled_by(count, offset => @at(from + offset))
}

// Returns when the step that `minute` is in began, and when the next one begins.
pub fn Schedule.step_around(self, minute: Minute) -> (Minute?, Minute?) {
  begun = @steps.partition_point(step => step.from <= minute)
  (@steps.get(begun - 1)?.from, @steps.get(begun)?.from)
}

// Makes the flow `flow` at `from` and ever after.
pub fn Schedule.set_from(edit self, from: Minute, flow: Flow) {
  claim every minute: Minute {
    @at(minute) == if minute < from { (old self).at(minute) } else { flow }
  }

  @steps.truncate(@steps.partition_point(step => step.from < from))
  if @at(from) != flow { @steps.push(Step { from, flow }) }
}

// Takes on the flows of `other`, at `from` and ever after.
pub fn Schedule.adopt_from(edit self, from: Minute, other: Schedule) {
  claim every minute: Minute {
    @at(minute) == if minute < from { (old self).at(minute) } else { other.at(minute) }
  }

  @set_from(from, other.at(from))
  for done, step in other.steps {
    invariant every minute: Minute {
      @at(minute)
        == if minute < from {
          (old self).at(minute)
        } else if done > 0 and other.steps[done - 1].from > from {
          other.at(min(minute, other.steps[done - 1].from))
        } else {
          other.at(from)
        }
    }

    if step.from > from { @set_from(step.from, step.flow) }
  }
}

// Returns the same flows for `now` and ever after, and forgets the steps that led there.
pub fn Schedule.without_past(self, now: Minute) -> Schedule {
  claim every minute: Minute { result.at(minute) == @at(max(minute, now)) }

  var ahead = Schedule.steady(@at(now))
  ahead.adopt_from(now, self)
  ahead
}

// Returns this schedule with other flows for the minutes that begin at `from`, one for each.
pub fn Schedule.with_flows(self, from: Minute, flows: [Flow]) -> Schedule {
  claim every minute: Minute {
    result.at(minute)
      == if from <= minute < from + flows.size { flows[minute - from] } else { @at(minute) }
  }

  var changed = copy self
  for offset, flow in flows { changed.set_from(from + offset, flow) }

  changed.adopt_from(from + flows.size, self)
  changed
}

// Returns this schedule with the `count` minutes that begin at `from` swapped for the next `count`.
pub fn Schedule.with_swap(self, from: Minute, count: Size) -> Schedule {
  claim result.is_swap_of(self, from, count)

  @with_flows(from, @flows(from + count, count) + @flows(from, count))
}

pub spec fn Schedule.is_swap_of(self, other: Schedule, from: Int, count: Int) -> Bool {
  every minute: Minute {
    @flow_in(minute)
      == if from <= minute < from + count {
        other.flow_in(minute + count)
      } else if from + count <= minute < from + 2 * count {
        other.flow_in(minute - count)
      } else {
        other.flow_in(minute)
      }
  }
}

// All the water of the minutes `from..until`.
pub spec fn Schedule.volume(self, from: Int, until: Int) -> Int {
  range_list(from, until).sum(minute => @flow_in(minute))
}

pub proof fn swap_keeps_volume(after: Schedule, before: Schedule, from: Minute, count: Size) {
  require after.is_swap_of(before, from, count) and from + 2 * count <= Int.max_value()
  claim after.volume(from, from + 2 * count) == before.volume(from, from + 2 * count)

  // Each half has the water that the other had.
  prove every done in 0..count + 1 {
    after.volume(from, from + done) == before.volume(from + count, from + count + done)
      and after.volume(from + count, from + count + done) == before.volume(from, from + done)
  }

  prove every done in 0..count + 1 {
    after.volume(from, from + count + done)
        == after.volume(from, from + count) + after.volume(from + count, from + count + done)
      and before.volume(from, from + count + done)
        == before.volume(from, from + count) + before.volume(from + count, from + count + done)
  }
}

// Returns this schedule until the first of `steps`, and then those, which are in order of time.
pub fn Schedule.with_steps(self, steps: [Step]) -> Schedule {
  claim every minute: Minute {
    result.at(minute) == (steps.last_where(step => step.from <= minute)?.flow else @at(minute))
  }

  var changed = copy self
  for step in steps { changed.set_from(step.from, step.flow) }

  changed
}

pub fn Schedule.agrees_before(self, other: Schedule, minute: Minute) -> Bool {
  claim every earlier: Minute {
    if result and earlier < minute { @at(earlier) == other.at(earlier) }
  }

  @initial == other.initial
    and @steps.filter(step => step.from < minute) == other.steps.filter(step => step.from < minute)
}
