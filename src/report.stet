// Describes a split, with a line for each thing that happens or is left.
import ./names
import ./settlement { Settlement }
import ./tree { Tree }

pub fn describe(drive: Tree, settled: Settlement) -> Text {
  var text = ""
  for top in settled.movable(drive.ends(), List.filled_by(drive.entries.size, at => at == 0)) {
    team = settled.owner(top) else panic("what moves has an owner")
    text.add(line("move", "{show_entry(drive, top)} to {names.show(team)}"))
  }

  text + describe_leftovers(drive, settled)
}

fn describe_leftovers(drive: Tree, settled: Settlement) -> Text {
  var disputed = "", unclaimed = ""
  for top in settled.leftovers(drive) {
    if settled.verdict(top) is :disputed(teams) {
      rivals = teams.keys().sorted().map(team => names.show(team)).join(", ")
      disputed.add(line("disputed", "{show_entry(drive, top)} between {rivals}"))
    } else {
      unclaimed.add(line("unclaimed", show_entry(drive, top)))
    }
  }

  disputed + unclaimed
}

fn line(label: Str, details: Str) -> Text { "{label.pad_end(10)}{details}\n" }

// A folder is shown with a slash after it.
fn show_entry(drive: Tree, at: Size) -> Text {
  entry = drive.entries[at]
  names.show(if entry.kind is :folder and at > 0 { "{entry.path}/" } else { entry.path })
}
