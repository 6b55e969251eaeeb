// Divides generated drives with the real main, and compares the disk with a slow model of the
// rules. The model calls nothing of the program's.
import io
import random { Rng }
import system
import server/scenarios
import ./helpers { apply, contents, make, submit, with_drive }

table Party {
  web
  pay
  ops
}

table Word | text: Str {
  owns     | "own"
  copies   | "copy"
  refers   | "refer"
}

data Wish { party: Party, word: Word, path: Text }

fn covers(folder: Str, path: Str) -> Bool {
  folder == "." or path == folder or path.starts_with("{folder}/")
}

// There are few names, so that paths overlap.
fn any_name(edit rng: Rng) -> Text { ["a", "b", "c"][rng.below(3)] }

// Returns one of the paths, or a folder above it.
fn any_branch(edit rng: Rng, paths: [Text]) -> Text {
  names = paths[rng.below(paths.size)].split('/').list()
  depth = rng.below(names.size + 1)
  if depth == 0 { "." } else { names[..depth].join("/") }
}

fn any_items(edit rng: Rng) -> List<Text> {
  var paths = List<Text>(), link_paths = List<Text>()
  for _ in 0..20 {
    path = List.filled_by(1 + rng.below(3), _ => any_name(edit rng)).join("/")
    if paths.any(other => covers(other, path) or covers(path, other)) { continue }
    paths.push(path)
    if rng.below(5) < 2 { link_paths.push(path) }
  }

  paths.map(path => {
    if not link_paths.has(path) {
      return if rng.below(8) == 0 { "{path}/" } else { path }
    }

    start = if rng.below(4) == 0 { "/here/drive/" } else { "./" + "../".repeat(path.count("/")) }
    target = match rng.below(4) {
      0 => paths[rng.below(paths.size)]
      1 => any_branch(edit rng, paths)
      2 => "{link_paths[rng.below(link_paths.size)]}/{any_name(edit rng)}"
      else => "{any_name(edit rng)}/../{paths[rng.below(paths.size)]}"
    }

    "{path} -> {start}{target}"
  })
}

fn path_of(item: Str) -> Str { item.cut_text(" -> ").0.trim_suffix("/") }

fn any_wishes(edit rng: Rng, paths: [Text]) -> List<Wish> {
  List.filled_by(rng.below(9), _ => {
    word = [Word.owns, :owns, :owns, :copies, :refers][rng.below(5)]
    Wish { party: Party.all[rng.below(3)], word, path: any_branch(edit rng, paths) }
  })
}

fn specificity(wish: Wish) -> Int {
  if wish.path == "." { 0 } else { wish.path.size }
}

// A team's most specific wish for the path, and of those the strongest.
fn last_word(wishes: [Wish], party: Party, path: Str) -> Wish? {
  own = wishes.filter(wish => wish.party == party and covers(wish.path, path))
  own.sorted_by(wish => (-specificity(wish), Int(wish.word))).first()
}

fn expected_home(wishes: [Wish], path: Str) -> Text {
  rivals =
    Party.all.filter_map(party => last_word(wishes, party, path)).filter(wish => wish.word is :owns)
  winners = rivals.filter(wish => rivals.all(other => specificity(other) <= specificity(wish)))
  if winners is [winner] { "teams/{winner.party}/owned" } else { "drive" }
}

// Follows links, as a user would.
fn read_through(path: Str) -> Text? {
  io.read_text(system.any_path(path)) catch io.Error {
    reason: :missing | :is_folder | :not_folder | :invalid,
    ..,
  } {
    none
  }
}

// Splits what's in the drive, and returns where each of those things should now be.
fn split_and_compare(edit rng: Rng) -> List<(Text, Text)> {
  paths = contents("drive").map(item => Text(path_of(item)))
  if paths.is_empty() { return [] }
  readings = paths.map(path => read_through("drive/{path}"))
  wishes = any_wishes(edit rng, paths)
  submit(wishes.map(wish => "{wish.party}: {wish.word.text} {wish.path}").map(line => line[..]))
  _ = apply()

  here = io.Folder.open_to_read(".")
  homes = paths.map(path => expected_home(wishes, path))
  expect contents("drive").map(item => Text(path_of(item))).sorted()
    == paths.filter(path => expected_home(wishes, path) == "drive").sorted()
  for at, path in paths {
    for party in Party.all {
      expect here.exists("teams/{party}/owned/{path}") == (homes[at] == "teams/{party}/owned")
      section = match last_word(wishes, party, path)?.word {
        some(:copies) => "copies"
        some(:refers) => "references"
        else => continue
      }

      if readings[at] is not none {
        expect read_through("teams/{party}/{section}/{path}") == readings[at]
      }
    }
  }

  divided = contents("drive") + contents("teams")
  _ = apply()
  expect contents("drive") + contents("teams") == divided
  List.filled_by(paths.size, at => (paths[at], "{homes[at]}/{paths[at]}"))
}

test "two splits in a row match the model, and cut no link to a file" (seed: u32) with scenarios {
  set_time_limit(120s)
  var rng = random.new(seed)
  items = any_items(edit rng)
  with_drive(items.map(item => item[..]), [], () => {
    paths = items.map(item => Text(path_of(item)))
    readings = Map.of(paths, path => (path, read_through("drive/{path}")))
    var places = Map<Text, Text>()
    for _ in 0..2 {
      for (path, place) in split_and_compare(edit rng) { places[path] = place }
      for path, reading in readings {
        if reading is not none { expect read_through(places[path]) == reading }
      }
    }
  })
}
