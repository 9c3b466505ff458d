// The turbines that are out, from outages.csv.
import csv
import ./csv_file { Parsed }
import ./dam { Limits }
import ./problem { Problem }
import ./river { River }
import ./schedule { Schedule }
import ./units { Cumecs, Minute }

data Row is csv.Csv { from: Moment, until: Moment?, dam: Text, lost: Cumecs }

// A dam's loss grows where an outage begins, and shrinks where one ends.
data Change { minute: Minute, amount: Int }

// Returns the capacity that each dam is without.
pub fn parse(bytes: [u8], chain: River) -> Parsed<Schedule> {
  var by_dam = List.filled(chain.dams.size, List<Change>())
  csv_file.each_row<Row>(bytes, row => by_dam[chain.position_of(row.dam)].append(row.changes()))
  Parsed {
    by_dam: List.filled_by(by_dam.size, index => add_up(by_dam[index], chain.dams[index].limits)),
    has_rows: by_dam.any(changes => not changes.is_empty()),
  }
}

fn Row.changes(self) -> List<Change> {
  start = Change { minute: units.minute_of(@from), amount: units.flow_of(@lost) }
  end = Change { minute: units.minute_of(@until else return [start]), amount: -start.amount }
  if end.minute <= start.minute {
    fail Problem { message: "until isn't in a later minute than from" }
  }

  [start, end]
}

// A dam can lose no more than takes it down to its minimum flow. Counting no further than that
// leaves a step only where what's left changes.
fn add_up(take changes: List<Change>, limits: Limits) -> Schedule {
  changes.sort_by_int(change => change.minute)
  var losses = Schedule.steady(0), lost = 0
  for change in changes {
    lost += change.amount
    losses.set_from(change.minute, min(lost, limits.capacity - limits.min_flow))
  }

  losses
}
