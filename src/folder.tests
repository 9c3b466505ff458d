import system { FakeDisk }
import ./fixtures { river_json, row_at }

with Fs, Disk, FileInfo, FileControl = FakeDisk.new()

type OneOfThree = Int where 0 <= it < 3

// A copy of the program starts, saves or quits, or another folder takes the river's name: a new
// copy of it, or one that had the name before.
type Happening = start(OneOfThree) | save(OneOfThree) | quit(OneOfThree) | replace | put_back(u8)

// `plans` is what it last read or saved, and `home` is the number of the folder that it started in.
type Running { files: Folder, plans: Plans, home: Size }

fn go_live(home: Size) -> Running {
  var files = Folder.open("river")
  files.take_charge()
  plans = files.first_plans()
  files.keep(plans)
  Running { files, plans, home }
}

test "however folders are replaced, a copy saves just over the plans that it knows" (
  happenings: [Happening],
) {
  io.make_folders("river")
  io.save("river/river.json", river_json)
  io.save("river/plan.csv", "time,dam,flow\n{row_at(0, "Top,100")}{row_at(1, "Top,100")}")

  var copies: List<Running?> = [go_live(0), none, none], current = 0, folders = 1
  for number, happening in happenings {
    match happening {
      :start(who) => {
        copies[who] = none
        is_taken = copies.any(other => other?.home == current)
        copies[who] = go_live(current) catch _ { none }
        expect (copies[who] is none) == is_taken
      }
      :save(who) => {
        edit running = copies[who] else continue
        before = Folder.open("river").first_plans()
        changed = Plans { ..running.plans, digest: "{number}" }
        var is_saved = true
        running.files.keep(changed) catch _ { is_saved = false }
        expect Folder.open("river").first_plans() == if is_saved { changed } else { before }
        if is_saved { expect before == replace(edit running.plans, changed) }
        expect is_saved == (running.home == current) and not running.files.is_in_doubt
      }
      :quit(who) => copies[who] = none
      :replace => {
        io.rename("river", "./aside{current}")
        io.make_folders("river")
        for name in io.list_names("./aside{current}") {
          io.copy_file("./aside{current}/{name}", "river/{name}")
        }

        (current, folders) = (folders, folders + 1)
      }
      :put_back(which) => {
        io.rename("river", "./aside{current}")
        current = Int(which) % folders
        io.rename("./aside{current}", "river")
      }
    }
  }
}
