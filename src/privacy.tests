// Changes permissions between two splits, with the real main.
import file_details
import io
import random
import server/scenarios { main_host, run_command }
import ./helpers { apply, apply_blocked, contents, interrupt, make, metadata, submit, with_drive }
import ./readers

const items: List<Text> = ["hr/policy", "hr/staff/list", "hr/staff/pay"]

// Team a gets all of hr but the pay, which is disputed.
fn after_first_split(scene: fn()) {
  submitted: List<Str> = ["a: own hr", "a: own hr/staff/pay", "b: own hr/staff/pay"]
  with_drive(items.map(item => item[..]), submitted, () => {
    _ = apply()
    scene()
  })
}

fn set_mode(top: Path, folder: Str, mode: Int) {
  file_details.set_metadata(io.Folder.open_to_edit(top), folder, mode: mode)
}

test "nothing moves into or below a folder that's more open than the drive's" with scenarios {
  after_first_split(() => {
    folder = each("", "hr", "hr/staff")
    part = names.join("a/owned", folder)
    set_mode("drive", folder, 0o700)
    submit(["a: own hr"])
    outcome = run_command("{each("plan", "apply")} drive claims teams")
    expect outcome.exit_code == 1 and contents("drive") == ["hr/staff/pay"]
    expect outcome.stdout.lines() == [
      "move      hr/staff/pay to a",
      "blocked   {part}, in the teams' folder, is open to more people than {names.show(folder)} is",
    ]

    set_mode("teams", part, 0o700)
    expect apply() == ["move      hr/staff/pay to a"]
  })
}

test "nothing moves into a folder that its team has opened, or given away" with scenarios {
  after_first_split(() => {
    set_mode("drive", "hr", 0o750)
    (mode, user, group) = each((0o751, 0, 0), (0o754, 0, 0), (0o750, 7, 0), (0o750, 0, 8))
    set_mode("teams", "a/owned/hr", mode)
    file_details.chown("teams/a/owned/hr", user, group)
    submit(["a: own hr"])
    expect run_command("apply drive claims teams").exit_code == 1
  })
}

test "no copy or reference is put in a folder that's more open than the drive's" with scenarios {
  word = each("copy", "refer")
  with_drive(
    ["hr/policy", each("hr/pay", "hr/pay/", "hr/pay -> x")],
    ["a: {word} hr/policy"],
    () => {
      _ = apply()
      before = contents("teams")
      set_mode("drive", "hr", 0o700)
      submit(["a: {word} hr"])
      expect run_command("apply drive claims teams").exit_code == 1 and contents("teams") == before
    },
  )
}

test "a folder that gets nothing new doesn't block the split" with scenarios {
  after_first_split(() => {
    set_mode("drive", "hr", 0o700)
    expect apply() == ["disputed  hr/staff/pay between a, b"]
  })
}

test "a team may keep its folder more private than the drive's" with scenarios {
  after_first_split(() => {
    set_mode("teams", "a/owned/hr", 0o700)
    submit(["a: own hr"])
    expect apply() == ["move      hr/staff/pay to a"]
    expect metadata("teams/a/owned/hr").mode == 0o700
  })
}

test "a folder that's closed while a split is interrupted stays closed" with scenarios {
  with_drive(["hr/pay", "hr/rest"], ["a: own hr/pay"], () => {
    main_host().edit_disk(disk => { disk.ignores_modes = true })
    set_mode("drive", "hr", 0o555)
    sign: Path = if each(true, false) { "teams/.divide" } else { "teams/a/owned/hr" }
    interrupt("apply drive claims teams", () => make("drive", ["hr/pay"]), once: sign)
    set_mode("drive", "hr", 0o500)
    outcome = run_command("apply drive claims teams")
    expect outcome.exit_code == 3 and io.exists("drive/hr/pay")
    expect outcome.stderr.starts_with("divide: a/owned/hr, in the teams' folder, is open to more")

    set_mode("teams", "a/owned/hr", 0o700)
    expect run_command("apply drive claims teams").exit_code == 0
    expect contents("teams") == ["a/owned/hr/pay"] and metadata("teams/a/owned/hr").mode == 0o500
  })
}

const nested_apply = "apply old/dept/drive claims new/teams"

// The drive and the teams' folder each have folders of their own above them.
fn with_nested_drive(submitted: [Str], scene: fn()) {
  with_drive([], submitted, () => {
    make("old", ["dept/drive/hr/pay", "dept/drive/memo"])
    make("new", ["teams/"])
    scene()
  })
}

test "nothing leaves a drive that a folder above it keeps private" with scenarios {
  with_nested_drive(["a: own hr"], () => {
    set_mode("old", "dept", 0o750)
    outcome = run_command(nested_apply)
    expect outcome.exit_code == 1 and contents("new/teams") == []
    expect outcome.stdout.ends_with(
      "blocked   the teams' folder lets in people whom /here/old/dept, above the drive, keeps out\n"
    )

    set_mode("new", "teams", 0o750)
    expect run_command(nested_apply).exit_code == 0
  })
}

test "a drive that's as private as the folder above it can be divided anywhere" with scenarios {
  with_nested_drive(["a: own hr"], () => {
    set_mode("old", "dept", 0o750)
    (mode, exit_code) = each((0o750, 0), (0o700, 0), (0o754, 1), (0o751, 1))
    set_mode("old", "dept/drive", mode)
    expect run_command(nested_apply).exit_code == exit_code
  })
}

test "a folder above the drive counts even if it can't be listed" with scenarios {
  with_nested_drive(["a: own hr"], () => {
    (mode, exit_code) = each((0o111, 0), (0o110, 1))
    set_mode("old", "dept", mode)
    expect run_command(nested_apply).exit_code == exit_code
  })
}

test "whatever the folders above DRIVE and TEAMS allow, a split adds no reader" (seed: u32)
    with scenarios {
  var rng = random.new(seed)
  tops: List<Text> = ["old", "new"]
  with_nested_drive(["a: own hr", "b: copy ."], () => {
    main_host().edit_disk(disk => { disk.ignores_modes = true })
    readers.vary_permissions(edit rng, tops)
    readable = readers.who_reads_what(tops)
    if run_command(nested_apply).exit_code != 0 {
      // Closing either folder on the way to the teams is always enough.
      readers.close(if rng.below(2) == 0 { "new" } else { "new/teams" })
      expect run_command(nested_apply).exit_code == 0
    }

    expect readers.who_reads_what(tops).difference(readable).keys() == []
  })
}

const late_apply = "apply drive claims teams --late"

fn too_open(part: Str, original: Str) -> Text {
  "{part}, in the teams' folder, is open to more people than {original} (in the teams' folder) is"
}

test "nothing is handed into a folder that's more open than the holder's" with scenarios {
  with_drive([], ["ops: release b", "pay: own b", "art: release b", "art: own b/kept"], () => {
    make("teams", ["ops/owned/b/x", "zoo/owned/b/kept"])
    set_mode("teams", "ops/owned/b", 0o700)

    // That folder is there already, or moves whole, or is mirrored.
    make(".", ["{each("teams/pay/owned", "drive", "teams/art/owned")}/b/y"])
    if each(true, false) { make(".", ["drive/b/kept"]) }
    expect apply_blocked("--late") == [too_open("pay/owned/b", "ops/owned/b")]
  })
}

test "nothing leaves a team whose own folder keeps it private" with scenarios {
  with_drive([], ["ops: release b", "pay: own b"], () => {
    make("teams", ["ops/owned/b/x"])
    set_mode("teams", "ops", 0o750)
    expect apply_blocked("--late") == [too_open("pay", "ops")]
    make("teams", ["pay/"])
    expect apply_blocked("--late") == [too_open("pay", "ops")]
    set_mode("teams", each("", "pay", "ops/owned"), 0o750)
    expect run_command(late_apply).exit_code == 0
  })
}

test "a folder above the drive doesn't guard what has left it" with scenarios {
  with_nested_drive(["ops: release b", "pay: own b"], () => {
    make("new/teams", ["ops/owned/b/x"])
    set_mode("old", "dept", 0o700)
    expect run_command("{nested_apply} --late").exit_code == 0
  })
}

test "a handover isn't finished if the holder has closed a folder meanwhile" with scenarios {
  with_drive([], ["ops: release b", "ops: own b/c/y", "pay: own b"], () => {
    interrupt(late_apply, () => {
      make(".", ["drive/b/f", "teams/ops/owned/b/c/x", "teams/ops/owned/b/c/y"])
    })

    folder = each("", "/owned", "/owned/b", "/owned/b/c")
    set_mode("teams", "ops{folder}", 0o700)
    outcome = run_command("apply drive claims teams")
    expect outcome.exit_code == 3 and io.exists("teams/ops/owned/b/c/x")
    expect outcome.stderr.starts_with("divide: pay{folder}, in the teams' folder, is open to more")

    set_mode("teams", "pay{folder}", 0o700)
    expect run_command("apply drive claims teams").exit_code == 0
    expect contents("teams") == ["ops/owned/b/c/y", "pay/owned/b/c/x", "pay/owned/b/f"]
  })
}
