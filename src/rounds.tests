// Saves new files in a drive between its splits, and compares each report with a slow model that
// looks at the disk. The model calls nothing of the program's.
import file_details
import io
import random { Rng }
import system
import unix
import server/scenarios { run_command }
import ./helpers { apply, contents, everything, make, with_drive }
import ./model { Party, Wish, Word, covers, last_word, material, path_of, submit_wishes }

// All that's ever saved. There's little, so that later files land where earlier ones were.
const saveable: List<Text> = [
  "a/d/f", "a/d/g", "a/d/link -> f", "a/f", "a/g", "b/f", "b/g", "b/link -> ../a/f", "b/pipe", "f",
]

const parties_by_name: List<Party> = [:ops, :pay, :web]

// Follows the links on the way, but not one at the end.
fn look_at(place: Str) -> unix.Metadata? {
  file_details.metadata(system.any_path(place), false) catch io.Error { reason: :not_folder, .. } {
    none
  }
}

// Follows no link.
fn is_there(place: Str) -> Bool {
  io.Folder.open_to_read(".").exists(place) catch io.Error { reason: :link, .. } { false }
}

fn has_moved(path: Str) -> Bool {
  Party.all.any(party => is_there("teams/{party}/owned/{path}"))
}

// A path is seldom used twice, since that often blocks the split.
fn save_more(edit rng: Rng) {
  for item in saveable {
    path = path_of(item)
    if is_there("drive/{path}") or rng.below(if has_moved(path) { 10 } else { 3 }) > 0 { continue }
    if item == "b/pipe" {
      make("drive", ["b/"])
      file_details.make_pipe("drive/b/pipe", 0o644)
    } else {
      make("drive", [item])
    }
  }
}

// Most are on folders, so that branches move whole and are referred to by one link.
fn any_wishes(edit rng: Rng) -> List<Wish> {
  paths = saveable
    .map(item => Text(path_of(item)))
    .filter(path => is_there("drive/{path}") or has_moved(path))
  folders = [".", "a", "a/d", "b"]
    .map(folder => Text(folder))
    .filter(folder => paths.any(path => covers(folder, path)))
  List.filled_by(2 + rng.below(4), _ => {
    among = if rng.below(4) == 0 { paths } else { folders }
    word = [Word.owns, :owns, :refers, :refers, :copies, :releases][rng.below(6)]
    Wish { party: Party.all[rng.below(3)], word, path: among[rng.below(among.size)] }
  })
}

fn owner(wishes: [Wish], path: Str) -> Party? {
  if model.strongest_claimants(wishes, path) is [only] { only } else { none }
}

fn gives_reference(wish: Wish, path: Str) -> Bool {
  wish.word is :refers or (wish.word is :copies and path == "b/pipe")
}

// Whether the party's reference for the path leads to the very thing that's at `place`.
fn is_reached(party: Party, path: Str, place: Str) -> Bool {
  reference = "teams/{party}/references/{path}"
  (some(found), some(wanted)) = (look_at(reference), look_at(place)) else return false
  if found.is_same_file(wanted) { return true }
  if found.kind is not :link { return false }
  text = system.decode_file_name(file_details.link_target(system.any_path(reference)))
  look_at("{reference.cut_last('/').0}/{text}") is some(target) and target.is_same_file(wanted)
}

// These are listed from the teams' folder, as "web/references/b -> ../../ops/owned/b".
fn references_to_what_has_moved() -> List<Text> {
  contents("teams").filter(item => {
    item.cut_text(" -> ") is (spot, some(text))
      and spot.contains("/references/")
      and text.contains("owned/")
  })
}

// Returns a line for each reference that leaves out something of the drive's that was asked for.
// Only one that led to a moved branch already may do that.
fn expected_partial_lines(wishes: [Wish], divided: [Text], earlier: [Text]) -> List<Text> {
  var lines = Set<Text>()
  for party in parties_by_name {
    for path in divided {
      if not (last_word(wishes, party, path) is some(wish) and gives_reference(wish, path)) {
        continue
      }

      home = if owner(wishes, path) is some(team) { "teams/{team}/owned" } else { "drive" }
      if is_reached(party, path, "{home}/{path}") { continue }
      spots = earlier.map(item => path_of(item))
      spot = spots.first_where(each => covers(each, "{party}/references/{path}"))
        else panic("{party} has no reference to {path}")
      top = spot.trim_prefix("{party}/references/")
      shown = if top == path { Text(top) } else { "{top}/" }
      lines.add(
        "partial   {spot} (in the teams' folder) leads to only a part of {shown}, which is divided"
      )
    }
  }

  lines.keys()
}

// Whether the wish would get its party something more, were the holder's file still in the drive.
fn misses(wishes: [Wish], wish: Wish, holder: Party, path: Str) -> Bool {
  place = "teams/{holder}/owned/{path}"
  if holder == wish.party or not is_there(place) or is_there("drive/{path}") { return false }
  if last_word(wishes, wish.party, path) != wish { return false }
  if wish.word is :owns {
    return model.strongest_claimants(wishes, path).has(wish.party)
  }

  if gives_reference(wish, path) { return not is_reached(wish.party, path, place) }
  not is_there("teams/{wish.party}/copies/{path}")
}

// Returns the party to name, if the wish's whole path has gone and its own party has nothing there.
fn holder_of_all(wish: Wish) -> Party? {
  if wish.path == "." or is_there("drive/{wish.path}") { return none }
  sections = if wish.word is :owns { "owned" } else { "owned copies references" }
  has_some = sections.words().any(section => is_there("teams/{wish.party}/{section}/{wish.path}"))
  if has_some { return none }
  holder = try parties_by_name.first_where(each => is_there("teams/{each}/owned/{wish.path}"))
  is_met = gives_reference(wish, wish.path)
    and is_reached(wish.party, wish.path, "teams/{holder}/owned/{wish.path}")
  if is_met { none } else { holder }
}

fn expected_late_lines(wishes: [Wish]) -> List<Text> {
  var lines = List<Text>()
  for party in parties_by_name {
    for index, wish in wishes.filter(each => each.party == party) {
      if wish.word is :releases { continue }
      start = "late      {party}.claims:{index + 1}:"
      if holder_of_all(wish) is some(holder) {
        lines.push("{start} {wish.path} has already moved to {holder}")
        continue
      }

      for holder in parties_by_name {
        if saveable.any(item => misses(wishes, wish, holder, path_of(item))) {
          lines.push("{start} part of {wish.path} has already moved to {holder}")
        }
      }
    }
  }

  lines
}

// Whatever the rules for late lines, none may name a party whose files the wish has all reached.
fn expect_no_false_alarm(wishes: [Wish], late_lines: [Text]) {
  for line in late_lines {
    words = line.words().list()
    (name, some(number)) =
      words[1].trim_suffix(":").cut_text(".claims:") else panic("it has a place")
    own = wishes.filter(each => each.party.name == name)
    wish = own[(number.to_int() else panic("it has a number")) - 1]
    home = "teams/{words[words.size - 1]}/owned"
    held = saveable
      .map(item => Text(path_of(item)))
      .filter(path => covers(wish.path, path) and is_there("{home}/{path}"))
    got = held.filter(
      path => gives_reference(wish, path) and is_reached(wish.party, path, "{home}/{path}")
    )
    expect held.is_empty() or (line, got) != (line, held)
  }
}

fn labeled(report: [Text], label: Str) -> List<Text> {
  report.filter(line => line.starts_with(label))
}

fn split_and_compare(wishes: [Wish]) {
  submit_wishes(wishes)
  paths = material("drive")

  // All that can be in the way here is a file that its owner already has one of.
  clashes = paths
    .filter_map(path => some("{try owner(wishes, path)}/owned/{path}"))
    .filter(place => is_there("teams/{place}"))
  planned = run_command("plan drive claims teams").stdout.lines().map(line => Text(line))
  expect labeled(planned, "blocked")
    == clashes.map(place => "blocked   {place} is in the way, in the teams' folder")
  expect labeled(planned, "late") == expected_late_lines(wishes)
  if not clashes.is_empty() { return }

  earlier = references_to_what_has_moved()
  expect apply() == planned
  expect Set.of(contents("teams")).has_all(Set.of(earlier))
  expect labeled(planned, "partial") == expected_partial_lines(wishes, paths, earlier)

  divided = everything()
  late_again = labeled(apply(), "late")
  expect_no_false_alarm(wishes, late_again)
  expect late_again == expected_late_lines(wishes)
  expect everything() == divided
}

test "later files are divided too, and the report says what a claim doesn't get" (seed: u32)
    with scenarios {
  set_time_limit(120s)
  var rng = random.new(seed)
  with_drive(["a/f"], [], () => {
    var wishes = List<Wish>()
    for _ in 0..4 {
      save_more(edit rng)
      wishes = wishes.filter(_ => rng.below(2) == 0) + any_wishes(edit rng)
      split_and_compare(wishes)
    }
  })
}
