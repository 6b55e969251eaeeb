// Interrupts the real main in every way that the simulated machine can.
import file_details
import io
import server/scenarios { check_concurrent, power_loss, run_command }
import ./helpers { contents, interrupt, make, with_drive }

const apply_command = "apply drive claims teams"

const items: List<Text> = ["a/f", "a/g/h", "a/link -> g/h", "a/tie", "b/f", "link -> b/f"]

const submitted: List<Text> = [
  "web: own a", "web: own a/tie", "pay: own a/tie", "pay: own a/g", "pay: own b/f", "web: copy b",
  "pay: refer a",
]

const left: List<Text> = ["a/tie", "link -> ../teams/pay/owned/b/f"]

const divided: List<Text> = [
  "pay/owned/a/g/h",
  "pay/owned/b/f",
  "pay/references/a/f -> ../../../web/owned/a/f",
  "pay/references/a/g -> ../../owned/a/g",
  "pay/references/a/link -> ../../../web/owned/a/link",
  "pay/references/a/tie -> ../../../../drive/a/tie",
  "web/copies/b/f",
  "web/owned/a/f",
  "web/owned/a/link -> ../../../pay/owned/a/g/h",
]

fn make_undivided() {
  io.remove_tree("drive")
  make("drive", items.map(item => item[..]))
  make("teams", ["pay/references/a -> ../../../drive/a"])  // As an earlier split would leave it.
}

fn with_undivided_drive(scene: fn()) {
  with_drive([], submitted.map(line => line[..]), () => {
    make_undivided()
    scene()
  })
}

fn expect_divided() {
  expect contents("drive") == left and contents("teams") == divided
  expect io.read_text("teams/web/copies/b/f") == "b/f"
}

test "whatever fails, no file is lost, and applying again finishes the split" with scenarios {
  set_time_limit(120s)
  with_undivided_drive(() => {
    first = simulate(() => run_command(apply_command))
    for item in items.filter(each => not each.contains(" -> ")) {
      places: List<Text> = ["drive", "teams/web/owned", "teams/pay/owned"]
      here = io.Folder.open_to_read(".")
      expect places.count(place => here.exists("{place}/{item}")) == 1
    }

    if first.exit_code != 0 { expect run_command(apply_command).exit_code == 0 }
    power_loss()
    expect_divided()
  })
}

test "two commands at once act as if one ran after the other" with scenarios {
  set_time_limit(120s)
  with_undivided_drive(() => {
    check_concurrent(
      "{each("plan", "apply")} drive claims teams",
      "{each("plan", "apply")} drive claims teams",
    )
  })
}

// The split has stopped just before it moves b/f.
fn with_split_interrupted(scene: fn()) {
  with_undivided_drive(() => {
    interrupt(apply_command, () => make_undivided(), once: "teams/pay/owned/b")
    expect io.exists("drive/b/f")
    scene()
  })
}

test "an interrupted split is finished before anything else is done" with scenarios {
  with_split_interrupted(() => {
    expect run_command("plan drive claims teams").stderr
      == "divide: a split was interrupted; apply it again to finish it\n"
    make("other", ["b/f"])
    expect run_command("apply other claims teams").stderr.contains("the folders it began with")
    expect contents("other") == ["b/f"]
    expect run_command(apply_command).stderr == "divide: finished the split that was interrupted\n"
    expect_divided()
  })
}

test "finishing a split overwrites nothing that has appeared meanwhile" with scenarios {
  with_split_interrupted(() => {
    io.save("teams/pay/owned/b/f", "new")
    expect run_command(apply_command).exit_code == 3
    expect io.read_text("teams/pay/owned/b/f") == "new" and io.read_text("drive/b/f") == "b/f"
  })
}

test "a file that has taken a link's place isn't replaced" with scenarios {
  with_split_interrupted(() => {
    io.remove("drive/link")
    io.save("drive/link", "new")
    expect run_command(apply_command).stderr.contains("link was changed meanwhile")
    expect io.read_text("drive/link") == "new"
  })
}

test "finishing a split says if a file that it had to move has gone" with scenarios {
  with_split_interrupted(() => {
    io.rename("drive/a/f", "drive/renamed")
    warning = "divide: a/f has gone meanwhile, and isn't in the folder of web\n"
    expect run_command(apply_command).stderr.starts_with(warning)
    expect io.read_text("drive/renamed") == "a/f"
  })
}

test "whatever has left the drive meanwhile, a move is either made or warned of" with scenarios {
  with_split_interrupted(() => {
    taken = each("a", "a/f", "a/g", "a/g/h", "a/link", "b", "b/f", "link")
    io.Folder.open_to_edit(".").rename("drive/{taken}", "elsewhere")
    warnings = run_command(apply_command).stderr
    teams = io.Folder.open_to_read("teams")
    for (path, team) in [("a/f", "web"), ("a/g", "pay"), ("a/link", "web"), ("b/f", "pay")] {
      is_moved = teams.stat("{team}/owned/{path}") is not none
      expect (path, warnings.contains("divide: {path} ")) == (path, not is_moved)
    }
  })
}

test "a move that left both names, as on NFS, is finished" with scenarios {
  with_split_interrupted(() => {
    file_details.make_hard_link("drive/b/f", "teams/pay/owned/b/f")
    expect run_command(apply_command).exit_code == 0
    expect_divided()
  })
}

test "a journal that's damaged, or another user's, isn't followed" with scenarios {
  with_split_interrupted(() => {
    io.save("teams/.divide/journal", "nonsense")
    expect run_command(apply_command).stderr.contains("is damaged")
    file_details.chown("teams/.divide", 7, none)
    expect run_command(apply_command).stderr.contains("another user")
    expect io.exists("drive/b/f")
  })
}

test "whatever fails in a handover, applying again finishes it, even without --late"
    with scenarios {
  set_time_limit(120s)
  claimed: List<Str> = ["ops: copy b", "ops: own b/c/y", "pay: own b"]
  with_drive(["b/f"], claimed, () => {
    make("teams/ops/owned", ["b/c/x", "b/c/y", "b/link -> c/y"])
    make("teams", ["web/references/b -> ../../ops/owned/b"])
    first = simulate(() => run_command("{apply_command} --late"))
    here = io.Folder.open_to_read("teams")
    expect ["ops", "pay"].count(team => here.exists("{team}/owned/b/c/x")) == 1

    if first.exit_code != 0 {
      has_begun = here.exists(".divide/journal")
      expect run_command(if has_begun { apply_command } else { "{apply_command} --late" }).exit_code
        == 0
    }

    power_loss()
    expect contents("drive") == []
      and contents("teams") == [
        "ops/copies/b/c/x",
        "ops/copies/b/f",
        "ops/copies/b/link -> ../../owned/b/c/y",
        "ops/owned/b/c/y",
        "pay/owned/b/c/x",
        "pay/owned/b/f",
        "pay/owned/b/link -> ../../../ops/owned/b/c/y",
        "web/references/b/c/x -> ../../../../pay/owned/b/c/x",
        "web/references/b/c/y -> ../../../../ops/owned/b/c/y",
        "web/references/b/link -> ../../../pay/owned/b/link",
      ]
  })
}

test "a handover into a branch that has gone meanwhile waits for that folder" with scenarios {
  with_drive([], ["ops: release b", "pay: own b"], () => {
    interrupt("{apply_command} --late", () => make(".", ["drive/b/f", "teams/ops/owned/b/x"]))
    io.rename("drive/b", "elsewhere")
    expect run_command(apply_command).exit_code == 3 and io.exists("teams/ops/owned/b/x")
    make("teams", ["pay/owned/b/"])
    expect run_command(apply_command).exit_code == 0
    expect contents("teams") == ["ops/owned/", "pay/owned/b/x"]
  })
}

const index_command = "apply drive claims teams --index"
const earlier_index = "# divide index\ngone\tops\n"
const full_index = "# divide index\na\tops\nb/f\tops\n"

fn read_index() -> Text? {
  if io.exists("teams/index.txt") { io.read_text("teams/index.txt") } else { none }
}

test "whatever fails, the index is the old one or the whole new one" with scenarios {
  set_time_limit(120s)
  with_drive([], ["ops: own ."], () => {
    (home, has_earlier) = each(("drive", false), ("drive", true), ("teams/ops/owned", true))
    make(".", ["{home}/a", "{home}/b/f"])
    if has_earlier { io.save("teams/index.txt", earlier_index) }
    before = read_index()
    first = simulate(() => run_command(index_command))
    expect read_index() == before or (read_index() == full_index and contents("drive") == [])

    if first.exit_code != 0 { expect run_command(index_command).exit_code == 0 }
    power_loss()
    expect read_index() == full_index and helpers.metadata("teams/index.txt").mode == 0o644
    expect contents("teams") == ["index.txt", "ops/owned/a", "ops/owned/b/f"]
  })
}

// The split has saved its journal, and moved nothing.
fn with_index_interrupted(scene: fn()) {
  with_drive([], ["ops: own ."], () => {
    interrupt(index_command, () => make(".", ["drive/a", "drive/b/f"]))
    expect contents("drive") == ["a", "b/f"]
    scene()
  })
}

test "an interrupted split's index is finished, even without --index" with scenarios {
  with_index_interrupted(() => {
    expect run_command(apply_command).exit_code == 0 and read_index() == full_index
  })
}

test "an interrupted split's index leaves out what has since gone or been made private"
    with scenarios {
  with_index_interrupted(() => {
    if each(true, false) { io.remove("drive/b/f") } else { file_details.chmod("drive/b", 0o700) }
    expect run_command(each(apply_command, index_command)).exit_code == 0
    expect read_index() == "# divide index\na\tops\n"
  })
}

test "an interrupted split's index doesn't replace a file that has taken its name" with scenarios {
  with_index_interrupted(() => {
    io.save("teams/index.txt", "Desks\n")
    expect run_command(index_command).exit_code == 3 and read_index() == "Desks\n"
    io.rename("teams/index.txt", "teams/desks.txt")
    expect run_command(index_command).exit_code == 0 and read_index() == full_index
  })
}
