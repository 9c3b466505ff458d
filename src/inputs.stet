// The four CSV files in a river's folder, which are read again whenever they change.
import io
import ./app { Offer }
import ./csv_file { Parsed }
import ./flow_file
import ./gauges { Gauge }
import ./kept
import ./outages
import ./problem { Problem }
import ./readings_file
import ./river { River }
import ./schedule { Schedule }
import ./watch { Observed }

// All that differs between the files that say what's observed.
// - outages.csv may lose all its rows, since that's how the last outage is withdrawn.
// - readings.csv holds back a last row with no line ending, where the others believe it and warn.
// - A bad readings.csv doesn't stop a start, since the gauges may not have begun their file.
table Rules | file: Str      | may_lose_rows: Bool | believes_cut_row: Bool | stops_start: Bool {
  inflows   | "inflows.csv"  | false               | true                   | true
  readings  | "readings.csv" | false               | false                  | false
  outages   | "outages.csv"  | true                | true                   | true
}

// `seen` is the version of the file that was last read, and `warning` is what's wrong with it.
type Watched { name: Text, seen: io.Stat? = none, warning: Text? = none }

// A file that gives a T for each dam. `has_rows` is of its last good version.
type Feed<T: Owned> {
  rules: Rules,
  parse: fn([u8], River) -> Parsed<T> fails Problem,
  file: Watched,
  has_rows: Bool = false,
}

// `compared_with` is the digest that plan.csv was last compared with.
pub type Inputs {
  path: Path,
  pub readonly chain: River,
  plan: Watched = Watched { name: flow_file.plan_name },
  compared_with: Text = "",
  inflows: Feed<Schedule>,
  readings: Feed<Gauge>,
  losses: Feed<Schedule>,
}

pub fn Inputs.new(path: Path, chain: River) -> Inputs {
  Inputs {
    path,
    chain,
    inflows: feed(:inflows, flow_file.parse_inflows),
    readings: feed(:readings, readings_file.parse),
    losses: feed(:outages, outages.parse),
  }
}

// Reads the inflows, the readings and the outages for the first time. None of them has to be there.
pub fn Inputs.first_observed(edit self) -> Observed {
  count = @chain.dams.size
  Observed {
    inflows: @inflows.read(@path, @chain) else List.filled(count, Schedule.steady(0)),
    gauges: @readings.read(@path, @chain) else List.filled(count, Gauge.silent()),
    losses: @losses.read(@path, @chain) else List.filled(count, Schedule.steady(0)),
  }
}

// Returns `known` with whatever has changed in the files, or none if nothing has.
pub fn Inputs.news(edit self, known: Observed) -> Observed? {
  inflows = @inflows.read_or_warn(@path, @chain)
  measured = @readings.read_or_warn(@path, @chain)
  losses = @losses.read_or_warn(@path, @chain)
  if inflows is none and measured is none and losses is none { return none }
  Observed {
    inflows: inflows else known.inflows,
    gauges: measured else known.gauges,
    losses: losses else known.losses,
  }
}

// Keeps `offer` as what plan.csv holds, for as long as that's valid and its digest isn't `loaded`.
pub fn Inputs.update_offer(edit self, edit offer: Offer?, loaded: Str) {
  claim offer == old offer
    or if offer is some(fresh) { flow_file.are_in_range(fresh.steps, @chain) } else { true }

  // After a load is undone, the same file is on offer again.
  if loaded != @compared_with { (@compared_with, @plan.seen) = (loaded, none) }

  {
    bytes = @plan.changed_contents(@path) else return
    offer = none
    digest = kept.digest_of(bytes)
    if digest == loaded { return }

    steps = flow_file.parse_plan(bytes, @chain) catch e { fail e.in_file(@plan.name) }
    offer = Offer { steps, digest }
  } catch e {
    @plan.warning = e.message
  }
}

pub fn Inputs.warnings(self) -> List<Text> {
  [@plan, @inflows.file, @readings.file, @losses.file].filter_map(file => file.warning)
}

fn feed<T: Owned>(rules: Rules, take parse: fn([u8], River) -> Parsed<T> fails Problem) -> Feed<T> {
  Feed { rules, parse, file: Watched { name: rules.file } }
}

// While the file is bad, what was last read from it stands.
fn Feed.read_or_warn(edit self, folder: Path, chain: River) -> List<T>? {
  @read(folder, chain) catch e {
    @file.warning = e.message
    none
  }
}

// Returns what the file gives for each dam, if it has changed.
fn Feed.read(edit self, folder: Path, chain: River) -> List<T>? {
  bytes = try @file.changed_contents(folder)
  parsed = @parse(bytes, chain) catch e {
    if @rules.stops_start { fail e.in_file(@file.name) }
    @file.warn(e.message)
    return none
  }

  if @has_rows and not parsed.has_rows and not @rules.may_lose_rows {
    @file.warn("it has lost all its rows, so its last good version stands")
    return none
  }

  @has_rows = parsed.has_rows
  if parsed.skipped.last() is some(latest) {
    @file.warn("{parsed.skipped.size.with_noun("row", "rows")} skipped, {latest}")
  } else if @rules.believes_cut_row and parsed.has_rows and not bytes.ends_with("\n") {
    @file.warn("its last row has no line ending, so it may be cut short")
  }

  parsed.by_dam
}

fn Watched.warn(edit self, what: Str) { @warning = "{@name}: {what}" }

// Returns the file's bytes, unless it's the same as when it was last read, or was never there.
fn Watched.changed_contents(edit self, folder: Path) -> List<u8>? {
  // The file is looked at before it's read, so a write in between is noticed the next time.
  {
    version = io.stat("{folder}/{@name}")
    if version == @seen { return none }

    bytes = io.read("{folder}/{@name}")
    (@seen, @warning) = (version, none)
    bytes
  } catch e {
    @seen = none
    fail problem.of_io(e)
  }
}
