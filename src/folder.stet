// The folder that describes a river, whose files are followed as they change.
import codec
import io
import sha256
import ./app { Offer }
import ./flow_file
import ./gauges { Gauge }
import ./kept { Plans }
import ./outages
import ./problem { Problem, text_of }
import ./readings_file
import ./river { River }
import ./schedule { Schedule }
import ./watch { Observed }

// `seen` is the version of the file that was last read, and `warning` is what's wrong with it.
// `has_rows` is of its last good version.
type Feed { name: Text, seen: io.Stat? = none, warning: Text? = none, has_rows: Bool = false }

// The folder that was locked, which stays the same whatever later takes its name.
type Charge { folder: io.Folder, lock: io.Lock }

// `compared_with` is the digest that plan.csv was last compared with. `is_in_doubt` is set by a
// save that failed, since that may still have replaced the file.
pub type Folder {
  path: Path,
  pub readonly chain: River,
  plan: Feed = Feed { name: "plan.csv" },
  inflows: Feed = Feed { name: "inflows.csv" },
  readings: Feed = Feed { name: "readings.csv" },
  outage_list: Feed = Feed { name: "outages.csv" },
  compared_with: Text = "",
  charge: Charge? = none,
  pub readonly is_in_doubt: Bool = false,
}

pub fn Folder.open(path: Path) -> Folder {
  bytes = read(path, "river.json")
  Folder { path, chain: river.parse(text_of(bytes)) catch e { fail e.in_file("river.json") } }
}

// Keeps other copies of the program from saving their plans over this one's.
pub fn Folder.take_charge(edit self) {
  {
    folder = io.Folder.open_to_edit(@path)
    lock = folder.lock(wait: 1s)
    @charge = Charge { folder, lock }
  } catch e {
    if e.reason is not :busy { fail problem.of_io(e) }
    fail Problem { message: "that river is already being followed, so it can only be rehearsed" }
  }
}

// Fails if the path no longer leads to the folder that was locked. Another copy may be following
// the one that's there now.
pub fn Folder.check_charge(self) {
  charge = @charge else return
  (held, named) = (charge.folder.stat(), io.stat(@path)) catch e { fail problem.of_io(e) }

  if not (held is some(ours) and named is some(there) and ours.is_same_file(there)) {
    fail Problem { message: "the folder was replaced or moved. Restart." }
  }
}

fn Folder.kept_path(self) -> Path { "{@path}/{kept.file_name}" }

// Returns the plans that were kept, or the first time, those of plan.csv.
pub fn Folder.first_plans(self) -> Plans {
  claim if succeeds {
    io.read(@kept_path()) failed io.Error { reason: :missing, .. }
      or any io.read(path, _) returned bytes {
        path == @kept_path() and every plans: Plans {
          if kept.holds(bytes, plans, @chain) { result.restores(plans, @chain) }
        }
      }
  }

  saved = io.read(@kept_path()) catch e {
    if e.reason is not :missing { fail problem.of_io(e) }
    return @plans_from_csv()
  }

  kept.decode(saved, @chain) catch e { fail e.in_file(kept.file_name) }
}

fn Folder.plans_from_csv(self) -> Plans {
  bytes = read(@path, @plan.name)
  schedules = flow_file.first_plans(bytes, @chain) catch e { fail e.in_file(@plan.name) }
  Plans { schedules, digest: digest_of(bytes) }
}

pub fn Folder.keep(edit self, plans: Plans) {
  claim if succeeds {
    any io.Folder.save(_, name, bytes, _, _) returned _ {
      name == kept.file_name and kept.holds(bytes, plans, @chain)
    }
  }

  // It writes only in the folder that it has locked.
  claim never uses files except [files.read, io.Folder.save]
  claim before io.Folder.save(folder, _, _, _, _) {
    (old @charge) is some(charge) and identical(folder, charge.folder)
  }

  claim @is_in_doubt == (fails and (old @is_in_doubt or io.Folder.save called))

  @check_charge()

  // The folder can be replaced at any moment, so this goes by what was locked, and not by the path.
  @is_in_doubt = true
  charge = @charge else panic("only a copy that's in charge saves")
  charge.folder.save(kept.file_name, kept.encode(plans, @chain)) catch e { fail problem.of_io(e) }

  // A restart would miss a save in a folder that has lost the name.
  @check_charge()
  @is_in_doubt = false
}

// Reads the inflows, the readings and the outages for the first time. None of them has to be there.
pub fn Folder.first_observed(edit self) -> Observed {
  count = @chain.dams.size
  Observed {
    inflows: @new_inflows() else List.filled(count, Schedule.steady(0)),
    gauges: @new_gauges() else List.filled(count, Gauge.silent()),
    losses: @new_losses() else List.filled(count, Schedule.steady(0)),
  }
}

// Returns `known` with whatever has changed in the files, or none if nothing has. While a file
// can't be read, what was last read from it stands, and there's a warning.
pub fn Folder.news(edit self, known: Observed) -> Observed? {
  inflows = @new_inflows() catch e {
    @inflows.warning = e.message
    none
  }

  measured = @new_gauges() catch e {
    @readings.warning = e.message
    none
  }

  losses = @new_losses() catch e {
    @outage_list.warning = e.message
    none
  }

  if inflows is none and measured is none and losses is none { return none }
  Observed {
    inflows: inflows else known.inflows,
    gauges: measured else known.gauges,
    losses: losses else known.losses,
  }
}

// Keeps `offer` as what plan.csv holds, for as long as that's valid and its digest isn't `loaded`.
pub fn Folder.update_offer(edit self, edit offer: Offer?, loaded: Str) {
  claim offer == old offer
    or if offer is some(fresh) { flow_file.are_in_range(fresh.steps, @chain) } else { true }

  // After a load is undone, the same file is on offer again.
  if loaded != @compared_with { (@compared_with, @plan.seen) = (loaded, none) }

  {
    bytes = @plan.changed_contents(@path) else return
    offer = none
    digest = digest_of(bytes)
    if digest == loaded { return }

    steps = flow_file.parse_plan(bytes, @chain) catch e { fail e.in_file(@plan.name) }
    offer = Offer { steps, digest }
  } catch e {
    @plan.warning = e.message
  }
}

pub fn Folder.warnings(self) -> List<Text> {
  [@plan.warning, @inflows.warning, @readings.warning, @outage_list.warning].filter_map(
    warning => warning
  )
}

fn Folder.new_inflows(edit self) -> List<Schedule>? {
  bytes = try @inflows.changed_contents(@path)
  parsed = flow_file.parse_inflows(bytes, @chain) catch e { fail e.in_file(@inflows.name) }

  @inflows.accept(parsed.has_rows)
  if parsed.has_rows { @inflows.check_ending(bytes) }
  parsed.by_dam
}

// This file may lose all its rows, since that's how the last outage is withdrawn.
fn Folder.new_losses(edit self) -> List<Schedule>? {
  bytes = try @outage_list.changed_contents(@path)
  parsed = outages.parse(bytes, @chain) catch e { fail e.in_file(@outage_list.name) }
  if parsed.has_rows { @outage_list.check_ending(bytes) }
  parsed.by_dam
}

fn Folder.new_gauges(edit self) -> List<Gauge>? {
  bytes = try @readings.changed_contents(@path)

  // This doesn't stop the program from starting, since the gauges may not have begun their file.
  parsed = readings_file.parse(bytes, @chain) catch e {
    @readings.warning = e.in_file(@readings.name).message
    return none
  }

  @readings.accept(parsed.has_rows)
  if parsed.skipped.last() is some(latest) {
    count = parsed.skipped.size.with_noun("row", "rows")
    @readings.warning = "{@readings.name}: {count} skipped, {latest}"
  }

  parsed.by_dam
}

// Takes a version that has been parsed for the last good one, or fails if it has lost every row.
fn Feed.accept(edit self, has_rows: Bool) {
  if @has_rows and not has_rows {
    fail Problem { message: "{@name}: it has lost all its rows, so its last good version stands" }
  }

  @has_rows = has_rows
}

fn Feed.check_ending(edit self, bytes: [u8]) {
  if not bytes.ends_with("\n") {
    @warning = "{@name}: its last row has no line ending, so it may be cut short"
  }
}

// Returns the file's bytes, unless it's the same as when it was last read, or was never there.
fn Feed.changed_contents(edit self, folder: Path) -> List<u8>? {
  // The file is looked at before it's read, so a write in between is noticed the next time.
  {
    version = io.stat("{folder}/{@name}")
    if version == @seen { return none }

    bytes = io.read("{folder}/{@name}")
    (@seen, @warning) = (version, none)
    bytes
  } catch e {
    @seen = none
    fail problem.of_io(e)
  }
}

fn read(folder: Path, name: Str) -> List<u8> {
  io.read("{folder}/{name}") catch e { fail problem.of_io(e) }
}

fn digest_of(bytes: [u8]) -> Text { codec.hex(sha256.sha256(bytes)) }
