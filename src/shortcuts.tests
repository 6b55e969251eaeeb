// Divides drives whose links lead to files that only their names guard, with the real main.
import file_details
import io
import random { Rng }
import server/scenarios { main_host, run_command }
import ./helpers { apply, apply_blocked, contents, interrupt, make, submit, with_drive }
import ./readers

const gives_away = "would give away a private file"

// Only its owner can follow priv/latest, or list drop to find the name that it leads to.
fn make_private_file(top: Path) {
  make(top, ["drop/k7Qz/pay", "priv/latest -> ../drop/k7Qz"])
  file_details.chmod("{top}/priv", 0o700)
  file_details.chmod("{top}/drop", 0o711)
}

test "a link that would spell out a guarded name blocks the split, once" with scenarios {
  submitted: List<Str> = ["web: {each("own", "copy")} pub", "ops: {each("copy", "release")} pub"]
  with_drive(["pub/l -> ../priv/latest/pay"], submitted, () => {
    make_private_file("drive")
    expect apply_blocked() == ["pub/l {gives_away}"]
  })
}

test "a link to a guarded name blocks if only its file moves, or its file is outside"
    with scenarios {
  with_drive(["l -> priv/latest/pay"], ["web: own drop"], () => {
    make_private_file("drive")
    expect apply_blocked() == ["l {gives_away}"]

    make_private_file("other")
    make("drive", ["out -> ../other/priv/{each("latest", "../drop/k7Qz")}/pay"])
    submit(["web: own out"])
    expect apply_blocked() == ["out {gives_away}"]
  })
}

test "a link that would spell out a guarded name blocks its handover" with scenarios {
  with_drive([], ["ops: release l", "web: own l"], () => {
    make_private_file("teams/ops/owned")
    make("teams/ops/owned", ["l -> priv/latest/pay"])
    expect apply_blocked("--late") == ["ops/owned/l (in the teams' folder) {gives_away}"]
  })
}

test "a copied link that would lead to a guarded name among its team's copies blocks"
    with scenarios {
  with_drive(["l -> priv/latest/pay"], ["web: copy l", "web: copy drop"], () => {
    make_private_file("drive")
    make_private_file("teams/web/copies")
    file_details.chmod("drive/drop", 0o700)
    expect apply_blocked() == ["l {gives_away}"]
  })
}

test "a link to where a guarded name is about to be blocks the split" with scenarios {
  (word, section) = each(("own", "owned"), ("copy", "copies"), ("refer", "references"))
  items: List<Text> = ["l -> priv/next/pay", "priv/next -> ../../teams/ops/{section}/drop/k7Qz"]
  with_drive(
    items.map(item => item[..]),
    ["web: own l", "ops: {word} drop", "art: release ."],
    () => {
      make_private_file(each("drive", "teams/art/owned"))
      file_details.chmod("drive/priv", 0o700)
      expect apply_blocked("--late") == ["l {gives_away}"]
    },
  )
}

test "a link that keeps its text, or has the name already, gives nothing away" with scenarios {
  items: List<Str> = ["pub/kept -> /here/drive/priv/latest/pay", "pub/l -> ../drop/k7Qz/pay"]
  with_drive(items, ["web: own pub", "ops: copy pub"], () => {
    make_private_file("drive")
    expect apply().has("repoint   pub/l from ../drop/k7Qz/pay to ../../../../drive/drop/k7Qz/pay")
  })
}

test "the way to the drive is guarded too, but not by a folder above both" with scenarios {
  with_drive([], ["web: own l"], () => {
    make("both", ["old/k7Qz/l -> pay", "old/k7Qz/pay", "teams/"])
    (folder, exit_code) = each(("both/old", 1), ("both", 0))
    file_details.set_metadata(io.Folder.open_to_edit("."), folder, mode: 0o711)
    outcome = run_command("apply both/old/k7Qz claims both/teams")
    expect outcome.exit_code == exit_code
    expect outcome.stdout.ends_with("l {gives_away}\n") == (exit_code == 1)
  })
}

test "a split isn't finished if a name has been guarded while it was interrupted" with scenarios {
  link = "pub/l -> ../priv/latest/pay"
  with_drive([link], ["web: {each("own", "copy")} pub"], () => {
    make_private_file("drive")
    file_details.chmod("drive/drop", 0o700)
    interrupt("apply drive claims teams", () => {
      if not io.exists("drive/pub") { make("drive", [link]) }
    })

    file_details.chmod("drive/drop", 0o711)
    outcome = run_command("apply drive claims teams")
    expect outcome.exit_code == 3 and outcome.stderr.starts_with("divide: pub/l {gives_away};")
    expect not contents("teams").any(item => item.starts_with("web/") and item.contains("k7Qz"))

    file_details.chmod("drive/drop", 0o700)
    expect run_command("apply drive claims teams").exit_code == 0
  })
}

fn any_of(edit rng: Rng, choices: [Text]) -> Text { choices[rng.below(choices.size)] }

// No name is used twice, so that knowing one gives no other away.
const maze: List<Text> = ["drive/a/b/c", "drive/d/e/f", "drive/g/h/i", "other/j/k/l"]

const link_folders: List<List<Text>> = [
  ["drive/p", "other/q", "drive/g/h"],
  ["drive", "drive/a", "other/j"],
  ["drive", "drive/d"],
]

// Each of the maze's paths gets a chain of links, which each go through the last and may go
// further.
fn any_links(edit rng: Rng) -> List<Text> {
  var items = List<Text>()
  for path in maze {
    var (way, rest) = (Text(path[..5]), path[5..])
    for folders in link_folders {
      taken = min(rest.size, 2 * rng.below(4))
      folder = any_of(edit rng, folders)
      top = if rng.below(4) == 0 { "/here/" } else { "../".repeat(folder.count("/") + 1) }
      link = "{folder}/{items.size}"
      items.push("{link} -> {top}{way}{rest[..taken]}")
      way = link
      rest = rest[taken..]
    }
  }

  items
}

fn any_claims(edit rng: Rng) -> List<Text> {
  var lines: List<Text> = ["ops: release .", "web: release ."]
  lines.push("{any_of(edit rng, ["ops", "web"])}: {any_of(edit rng, ["own", "copy"])} .")
  for path in ["a", "a/b", "d", "g", "g/h"] {
    word = ["own", "own", "copy", "refer"].get(rng.below(7)) else continue
    lines.push("{any_of(edit rng, ["ops", "web"])}: {word} {path}")
  }

  lines
}

test "no split lets anyone find a file, or is blocked where no name is guarded" (seed: u32)
    with scenarios {
  set_time_limit(120s)
  var rng = random.new(seed)
  well_known: List<Text> = ["ops", "web", "owned", "copies", "references"]
  with_drive(["p/"], [], () => {
    make("other", ["q/"])
    file_details.chmod("drive/p", 0o700)
    file_details.chmod("other/q", 0o700)
    make(".", (maze + any_links(edit rng)).map(item => item[..]))
    for folder in maze.flat_map(path => [Text(path[..7]), Text(path[..9])]) {
      mode = [0o755, 0o750, 0o711, 0o710, 0o751][rng.below(5)]
      file_details.set_metadata(io.Folder.open_to_edit("."), folder, mode: mode, group: 1)
    }

    for options in ["", "--late"] {
      submit(any_claims(edit rng).map(line => line[..]))
      found = readers.who_finds_what(well_known)
      outcome = run_command("apply drive claims teams {options}")
      expect readers.who_finds_what(well_known).difference(found).keys() == []
      if outcome.exit_code == 0 { continue }
      expect apply_blocked(options).all(reason => reason.ends_with(gives_away))
      readers.unguard_names(["drive", "teams", "other"])
      expect run_command("apply drive claims teams {options}").exit_code == 0
    }
  })
}
