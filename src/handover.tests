// Checks which branches are to change hands. late_moves.tests has the real main move them.
import file_details
import io
import system { FakeDisk }
import ./helpers { make, submit }

with Fs, Disk, FileInfo, FileControl = FakeDisk.new()

// Returns the branches that change hands, each as "path holder receiver".
fn handed(submitted: [Str]) -> List<Text> {
  submit(submitted)
  drive = tree.scan(io.Folder.open_or_create("drive"), "/here/drive")
  teams = tree.scan(io.Folder.open_to_read("teams"), "/here/teams")
  settle(drive, teams, claims.read_folder("claims")).flat_map(holding => {
    entries = holding.tree.entries
    holding.movable(entries.map(entry => entry.path == "")).map(top => {
      "{entries[top].path} {holding.holder} {holding.receivers[top] else "nobody"}"
    })
  })
}

test "a holder gives something up by any claim but one to own it" {
  make("teams", ["ops/owned/b/empty/", "ops/owned/b/link -> x", "ops/owned/b/x"])
  consent = "ops: {each("copy", "refer", "release")} {each(".", "b")}"
  expect handed([consent, "pay: own b"]) == ["b ops pay"]
}

test "a holder keeps what it says nothing about, or still claims, however broadly" {
  make("teams", ["ops/owned/b/x", "ops/owned/c"])
  expect handed([each("ops: own .", "ops: release c", "web: release b"), "pay: own b/x"]) == []
  expect handed(["ops: release b", "ops: own b", "pay: own b/x"]) == []
}

test "a holder keeps what others tie for, or nobody wins, so that the branch doesn't go whole" {
  make("teams", ["ops/owned/b/x", "ops/owned/b/y"])
  expect handed(["ops: release b", "pay: own b", "pay: release b/y"]) == ["b/x ops pay"]
  expect handed(["ops: release b", "pay: own b", "web: own b", "web: copy b/x"]) == ["b/x ops pay"]
}

test "only what's in an owned folder is held" {
  make("teams", ["ops/copies/x", "ops/x", "web/owned -> ../ops/copies", "x"])
  expect handed(["ops: release .", "web: release .", "pay: own ."]) == []
}

test "nothing changes hands at or below a path that's in two places, unless both are folders" {
  (mine, other) = each(("b/x", "b/x"), ("b/x/f", "b/x"), ("b/x", "b/x/f"), ("b/x/", "b/x -> y"))
  make("teams", ["ops/owned/{mine}", "ops/owned/b/y"])
  make(".", ["{each("drive", "teams/art/owned", "teams/pay/owned")}/{other}"])
  expect handed(["ops: release b", "pay: own b"]) == ["b/y ops pay"]
}

test "a file's names are handed over together or not at all" {
  make("teams", ["ops/owned/f"])
  file_details.make_hard_link("teams/ops/owned/f", "teams/ops/owned/g")
  expect handed(["ops: release .", "pay: own ."]) == ["f ops pay", "g ops pay"]
  expect handed(["ops: release .", "pay: own f", each("ops: own g", "web: own g", "web: copy g")])
    == []
}

test "a name in the drive is only in the way if another team has the best claim to it" {
  make(".", ["drive/", "teams/ops/owned/f"])
  file_details.make_hard_link("teams/ops/owned/f", "drive/g")
  expect handed(["ops: release f", "pay: own {each("f", ".")}"]) == ["f ops pay"]
  expect handed(["ops: release f", "pay: own f", "{each("ops", "web")}: own g"]) == []
}
