// The folder that describes a river: its lock, and the plans that are kept in it. inputs.stet
// watches its CSV files.
import io
import ./flow_file
import ./kept { Plans }
import ./problem { Problem, text_of }
import ./river { River }

// The folder that was locked, which stays the same whatever later takes its name.
type Charge { folder: io.Folder, lock: io.Lock }

// `is_in_doubt` is set by a save that failed, since that may still have replaced the file.
pub type Folder {
  path: Path,
  pub readonly chain: River,
  charge: Charge? = none,
  pub readonly is_in_doubt: Bool = false,
}

pub fn Folder.open(path: Path) -> Folder {
  bytes = read(path, "river.json")
  Folder { path, chain: river.parse(text_of(bytes)) catch e { fail e.in_file("river.json") } }
}

// Keeps other copies of the program from saving their plans over this one's.
pub fn Folder.take_charge(edit self) {
  {
    folder = io.Folder.open_to_edit(@path)
    lock = folder.lock(wait: 1s)
    @charge = Charge { folder, lock }
  } catch e {
    if e.reason is not :busy { fail problem.of_io(e) }
    fail Problem { message: "that river is already being followed, so it can only be rehearsed" }
  }
}

// Fails if the path no longer leads to the folder that was locked. Another copy may be following
// the one that's there now.
pub fn Folder.check_charge(self) {
  charge = @charge else return
  (held, named) = (charge.folder.stat(), io.stat(@path)) catch e { fail problem.of_io(e) }

  if not (held is some(ours) and named is some(there) and ours.is_same_file(there)) {
    fail Problem { message: "the folder was replaced or moved. Restart." }
  }
}

fn Folder.kept_path(self) -> Path { "{@path}/{kept.file_name}" }

// Returns the plans that were kept, or the first time, those of plan.csv.
pub fn Folder.first_plans(self) -> Plans {
  claim if succeeds {
    io.read(@kept_path()) failed io.Error { reason: :missing, .. }
      or any io.read(path, _) returned bytes {
        path == @kept_path() and every plans: Plans {
          if kept.holds(bytes, plans, @chain) { result.restores(plans, @chain) }
        }
      }
  }

  saved = io.read(@kept_path()) catch e {
    if e.reason is not :missing { fail problem.of_io(e) }
    return @plans_from_csv()
  }

  kept.decode(saved, @chain) catch e { fail e.in_file(kept.file_name) }
}

fn Folder.plans_from_csv(self) -> Plans {
  bytes = read(@path, flow_file.plan_name)
  schedules = flow_file.first_plans(bytes, @chain) catch e { fail e.in_file(flow_file.plan_name) }
  Plans { schedules, digest: kept.digest_of(bytes) }
}

pub fn Folder.keep(edit self, plans: Plans) {
  claim if succeeds {
    any io.Folder.save(_, name, bytes, _, _) returned _ {
      name == kept.file_name and kept.holds(bytes, plans, @chain)
    }
  }

  // It writes only in the folder that it has locked.
  claim never uses files except [files.read, io.Folder.save]
  claim before io.Folder.save(folder, _, _, _, _) {
    (old @charge) is some(charge) and identical(folder, charge.folder)
  }

  claim @is_in_doubt == (fails and (old @is_in_doubt or io.Folder.save called))

  @check_charge()

  // The folder can be replaced at any moment, so this goes by what was locked, and not by the path.
  @is_in_doubt = true
  charge = @charge else panic("only a copy that's in charge saves")
  charge.folder.save(kept.file_name, kept.encode(plans, @chain)) catch e { fail problem.of_io(e) }

  // A restart would miss a save in a folder that has lost the name.
  @check_charge()
  @is_in_doubt = false
}

fn read(folder: Path, name: Str) -> List<u8> {
  io.read("{folder}/{name}") catch e { fail problem.of_io(e) }
}
