// Builds and inspects the folders that the tests divide.
import file_details
import io
import system
import unix
import server/scenarios { CommandResult, main_host, run_command }
import ./main

// Each item is a file, a folder that ends in a slash, or "link -> target". A file holds its own
// first path, so that it can be recognized wherever it ends up.
pub fn make(top: Path, items: [Str]) {
  folder = io.Folder.open_or_create(top)
  for item in items {
    (path, target) = item.cut_text(" -> ")
    if path.cut_last('/') is (parent, some(_)) { folder.make_folders(parent) }
    if target is some(text) {
      folder.with_parent(path, (parent, name) => {
        expect FileControl.any_link_in(text, parent.handle, name) is :done
      })
    } else if not path.ends_with("/") {
      folder.save(path, path)
    }
  }

  folder.sync_tree()
}

// Lists the files, links and empty folders below `top`, in the form that `make` takes.
pub fn contents(top: Path) -> List<Text> {
  folder = io.Folder.open_to_read(top)
  var items = List<Text>()
  for entry in folder.walk("", _ => true) {
    if entry.stat.kind is :link {
      target = system.decode_file_name(file_details.link_target_in(folder, entry.name))
      items.push("{entry.name} -> {target}")
    } else if entry.stat.kind is not :folder {
      items.push(entry.name)
    } else if folder.list_names(entry.name).is_empty() {
      items.push("{entry.name}/")
    }
  }

  items.sorted()
}

pub fn everything() -> List<Text> { contents("drive") + contents("teams") }

// Replaces all the claims. Each is written as "team: claim".
pub fn submit(lines: [Str]) {
  io.remove_tree("claims")
  io.make_folders("claims")
  for line in lines {
    (team, some(text)) = line.cut_text(": ") else panic("a claim names its team")
    io.append_lines("claims/{team}.claims", "{text}\n")
  }
}

pub fn with_drive(items: [Str], submitted: [Str], scene: fn()) {
  scenarios.run(main.main, autostart: false, () => {
    make("drive", items)
    make("teams", [])
    submit(submitted)
    scene()
  })
}

pub fn printed(lines: [Str]) -> CommandResult {
  CommandResult { stdout: lines.map(line => "{line}\n").join("") }
}

pub fn blocked(lines: [Str]) -> CommandResult {
  CommandResult { ..printed(lines), exit_code: 1, stderr: "divide: the split is blocked\n" }
}

// Returns the lines of the report.
pub fn apply() -> List<Text> {
  outcome = run_command("apply drive claims teams")
  expect outcome.stderr == "" and outcome.exit_code == 0
  outcome.stdout.lines().map(line => Text(line))
}

// Settles late claims, and returns the lines of the report. The plan has to have shown the same,
// and applying again has to change nothing.
pub fn apply_late() -> List<Text> {
  planned = run_command("plan --late drive claims teams")
  outcome = run_command("apply drive claims teams --late")
  expect outcome == planned and outcome.stderr == "" and outcome.exit_code == 0
  settled = everything()
  expect run_command("apply drive claims teams --late").exit_code == 0
  expect everything() == settled
  outcome.stdout.lines().map(line => Text(line))
}

pub fn metadata(path: Path) -> unix.Metadata {
  file_details.metadata(path, false) else panic("missing")
}

// The split has to be blocked, change nothing, and print what the plan does. Returns the report.
pub fn blocked_report(options: Str = "") -> Text {
  before = everything()
  planned = run_command("plan drive claims teams {options}")
  expect planned.exit_code == 1 and run_command("apply drive claims teams {options}") == planned
  expect everything() == before
  planned.stdout
}

// Returns just the reasons, which have to end that report.
pub fn apply_blocked(options: Str = "") -> List<Text> {
  report = blocked_report(options)
  reasons = report.lines().filter_map(line => Text(try line.strip_prefix("blocked   ")))
  expect report.ends_with(reasons.map(reason => "blocked   {reason}\n").join(""))
  reasons
}

// Lets the disk fail later each time, until the command stops with its journal saved and `once`
// in place. Each try begins with an empty teams' folder, and `set_up` puts back what else it needs.
pub fn interrupt(command: Str, set_up: fn(), once: Path = "teams") {
  var changes = 0
  while not (io.exists("teams/.divide/journal") and io.exists(once)) {
    io.remove_tree("teams")
    make("teams", [])
    set_up()
    main_host().edit_disk(disk => { disk.failing_changes = [changes] })
    _ = run_command(command)
    changes += 1
  }
}
