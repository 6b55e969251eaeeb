// Divides generated drives with the real main, and compares the disk and the report with a slow
// model of the rules. The model calls nothing of the program's.
import file_details
import io
import random { Rng }
import system
import server/scenarios { main_host, run_command }
import ./helpers { apply, contents, everything, make, submit, with_drive }
import ./readers

pub table Party {
  web
  pay
  ops
}

pub table Word | text: Str {
  owns         | "own"
  copies       | "copy"
  refers       | "refer"
  releases     | "release"
}

pub data Wish { party: Party, word: Word, path: Text }

pub fn submit_wishes(wishes: [Wish]) {
  lines = wishes.map(wish => "{wish.party}: {wish.word.text} {wish.path}")
  submit(lines.map(line => line[..]))
}

// What the model remembers from one split to the next, by the paths that the drive began with.
data History {
  first_names: Map<Text, Text>,  // A regular file's hard links share one.
  owners: Map<Text, Party> = Map(),
  shares: Map<Text, Text> = Map(),  // What each copy and reference that was given should read as.
  has_drifted: Bool = false,        // Whether permissions have changed since the first split.
}

// A line of the report, such as "move", "a/b" and "to web".
data Line { label: Text, path: Text, details: Text }

pub fn covers(folder: Str, path: Str) -> Bool {
  folder == "." or path == folder or path.starts_with("{folder}/")
}

// There are few names, so that paths overlap.
fn any_name(edit rng: Rng) -> Text { ["a", "b", "c"][rng.below(3)] }

// Returns one of the paths, or a folder above it.
fn any_branch(edit rng: Rng, paths: [Text]) -> Text {
  names = paths[rng.below(paths.size)].split('/').list()
  depth = rng.below(names.size + 1)
  if depth == 0 { "." } else { names[..depth].join("/") }
}

pub fn any_items(edit rng: Rng) -> List<Text> {
  var paths = List<Text>(), link_paths = List<Text>()
  for _ in 0..20 {
    path = List.filled_by(1 + rng.below(3), _ => any_name(edit rng)).join("/")
    if paths.any(other => covers(other, path) or covers(path, other)) { continue }
    paths.push(path)
    if rng.below(5) < 2 { link_paths.push(path) }
  }

  paths.map(path => {
    if not link_paths.has(path) {
      return if rng.below(8) == 0 { "{path}/" } else { path }
    }

    start = if rng.below(4) == 0 { "/here/drive/" } else { "./" + "../".repeat(path.count("/")) }
    target = match rng.below(4) {
      0 => paths[rng.below(paths.size)]
      1 => any_branch(edit rng, paths)
      2 => "{link_paths[rng.below(link_paths.size)]}/{any_name(edit rng)}"
      else => "{any_name(edit rng)}/../{paths[rng.below(paths.size)]}"
    }

    "{path} -> {start}{target}"
  })
}

// Every link works, and most lead through earlier ones.
fn any_tangle(edit rng: Rng) -> List<Text> {
  var items: List<Text> = ["d/f", "d/g"], ways_in: List<Text> = ["d"]
  for number in 0..5 {
    (folder, up) = if rng.below(4) == 0 { ("d/", "../") } else { ("", "") }
    way = ways_in[max(rng.below(ways_in.size), rng.below(ways_in.size))]
    rest = if number == 0 { "" } else { ["", "/f", "/g"][rng.below(3)] }
    items.push("{folder}{number} -> {up}{way}{rest}")
    if rest == "" { ways_in.push("{folder}{number}") }
  }

  items
}

pub fn path_of(item: Str) -> Str { item.cut_text(" -> ").0.trim_suffix("/") }

pub fn any_wishes(edit rng: Rng, paths: [Text]) -> List<Wish> {
  List.filled_by(rng.below(9), _ => {
    word = [Word.owns, :owns, :owns, :copies, :refers, :releases][rng.below(6)]
    Wish { party: Party.all[rng.below(3)], word, path: any_branch(edit rng, paths) }
  })
}

// Each path is copied or not, and taken or not, whatever becomes of the others.
fn any_narrow_wishes(edit rng: Rng, paths: [Text]) -> List<Wish> {
  var wishes = List<Wish>()
  for path in paths + (if paths.any(each => covers("d", each)) { ["d"] } else { [] }) {
    if rng.below(3) > 0 { wishes.push(Wish { party: :pay, word: :copies, path }) }
    if rng.below(3) == 0 {
      wishes.push(Wish { party: if rng.below(2) == 0 { :web } else { :ops }, word: :owns, path })
    }
  }

  wishes
}

fn specificity(wish: Wish) -> Int {
  if wish.path == "." { 0 } else { wish.path.size }
}

// A team's most specific wish for the path, and of those the strongest.
pub fn last_word(wishes: [Wish], party: Party, path: Str) -> Wish? {
  own = wishes.filter(wish => wish.party == party and covers(wish.path, path))
  own.sorted_by(wish => (-specificity(wish), Int(wish.word))).first()
}

pub fn strongest_claimants(wishes: [Wish], path: Str) -> List<Party> {
  rivals =
    Party.all.filter_map(party => last_word(wishes, party, path)).filter(wish => wish.word is :owns)
  winners = rivals.filter(wish => rivals.all(other => specificity(other) <= specificity(wish)))
  winners.map(wish => wish.party)
}

fn History.aliases(self, path: Str) -> List<Text> {
  @first_names.keys().filter(name => @first_names.get(name) == @first_names.get(path))
}

// One party is an owner, and more are a dispute.
fn History.contenders(self, wishes: [Wish], path: Str) -> List<Party> {
  claimants = strongest_claimants(wishes, path)
  if claimants.is_empty() or not @first_names.has(path) { return claimants }
  Party.all.filter(party => @aliases(path).any(name => match @owners.get(name) {
    some(owner) => owner == party
    none => strongest_claimants(wishes, name).has(party)
  }))
}

fn History.place(self, path: Str) -> Text {
  if @owners.get(path) is some(party) { "teams/{party}/owned/{path}" } else { "drive/{path}" }
}

// Makes some of the drive's files hard links to others. Returns each file's first name.
fn link_some_files(edit rng: Rng, items: [Text]) -> Map<Text, Text> {
  var first_names = Map<Text, Text>()
  for at, path in items.filter(item => path_of(item) == item) {
    first_names[path] = path
    if at > 0 and rng.below(3) == 0 {
      first_names[path] = first_names.values()[rng.below(at)]
      name = system.any_path("drive/{path}")
      io.remove(name)
      file_details.make_hard_link(system.any_path("drive/{first_names[path]}"), name)
    }
  }

  first_names
}

// Gives some of the symbolic links a second name. That mustn't change what becomes of either.
pub fn link_some_links(edit rng: Rng, top: Str) {
  if not io.exists(system.any_path(top)) { return }
  for item in contents(system.any_path(top)) {
    (path, some(_)) = item.cut_text(" -> ") else continue
    if rng.below(2) == 0 { continue }
    file_details.make_hard_link(system.any_path("{top}/{path}"), system.any_path("{top}/{path}~"))
  }
}

// Follows links, as a user would.
pub fn read_through(path: Str) -> Text? {
  io.read_text(system.any_path(path)) catch io.Error {
    reason: :missing | :is_folder | :not_folder | :invalid,
    ..,
  } {
    none
  }
}

pub fn material(top: Path) -> List<Text> { contents(top).map(item => Text(path_of(item))).sorted() }

fn parse_line(line: Str) -> Line {
  words = line.words().list()
  Line { label: words[0], path: words[1].trim_suffix("/"), details: words[2..].join(" ") }
}

// Opens the folders that guard names, if the split is blocked because a link would tell one.
pub fn mend_guarded_names(options: Str = "") {
  planned = run_command("plan drive claims teams {options}")
  if planned.stdout.contains("would give away a private file") { readers.unguard_names() }
}

// Closes each folder that the split is blocked by, as an administrator would.
fn mend_open_folders() {
  before = everything()
  planned = run_command("plan drive claims teams")
  if planned.exit_code == 0 { return }
  expect run_command("apply drive claims teams") == planned and everything() == before
  for line in planned.stdout.lines().map(each => parse_line(each)) {
    if line.label != "blocked" { continue }
    expect line.details.contains("is open to more people")
    readers.close("teams/{line.path.trim_suffix(",")}")
  }
}

// Applies the wishes, and returns the report, which the plan has to have shown.
fn History.split(self, wishes: [Wish]) -> List<Line> {
  submit_wishes(wishes)
  mend_guarded_names()
  if @has_drifted { mend_open_folders() }
  before = everything()
  planned = run_command("plan drive claims teams")
  expect planned.exit_code == 0 and everything() == before
  report = apply()
  expect report.join("\n") == planned.stdout.trim_end()

  divided = everything()
  _ = apply()
  expect everything() == divided
  report.map(line => parse_line(line))
}

// One line says what became of the path.
fn History.expect_listed(self, report: [Line], path: Str, contenders: [Party]) {
  fates = report.filter(line => {
    line.label is "move" | "disputed" | "unclaimed" and covers(line.path, path)
  })

  expected = match contenders {
    [] => "unclaimed "
    [owner] => "move to {owner}"
    else => "disputed between {contenders.map(party => party.name).sorted().join(", ")}"
  }

  is_noted = contenders.size > 1 and fates.any(line => @aliases(line.path).size > 1)
  note = if is_noted { " (it has hard links)" } else { "" }
  expect fates.map(line => "{line.label} {line.details}") == [expected + note]
}

// A link is listed as repointed exactly if its text has changed.
fn expect_link_listed(report: [Line], path: Str, text_before: Str, place: Str) {
  text = system.decode_file_name(file_details.link_target(system.any_path(place)))
  changes = report.filter(line => line.label == "repoint" and line.path == path)
  expect changes.size == (if text == text_before { 0 } else { 1 })
  expect changes.all(line => line.details == "from {text_before} to {text}")
}

fn History.split_and_compare(edit self, edit rng: Rng, is_tangled: Bool) {
  items = contents("drive")
  paths = material("drive")
  if paths.is_empty() { return }
  readings = Map.of(paths, path => (path, read_through("drive/{path}")))
  wishes = if is_tangled { any_narrow_wishes(edit rng, paths) } else { any_wishes(edit rng, paths) }
  verdicts = Map.of(paths, path => (path, @contenders(wishes, path)))
  readable = readers.who_reads_what()
  report = @split(wishes)
  expect readers.who_reads_what().difference(readable).keys() == []

  for path, contenders in verdicts {
    @expect_listed(report, path, contenders)
    if contenders is [owner] { @owners[path] = owner }
  }

  expect material("drive") == paths.filter(path => not @owners.has(path))
  for item in items {
    if item.cut_text(" -> ") is (path, some(text)) {
      expect_link_listed(report, path, text, @place(path))
    }
  }

  here = io.Folder.open_to_read(".")
  for path, reading in readings {
    for party in Party.all {
      expect here.exists("teams/{party}/owned/{path}") == (@owners.get(path) == party)
      (section, listing) = match last_word(wishes, party, path)?.word {
        some(:copies) => ("copies", "copy to {party}")
        some(:refers) => ("references", "refer for {party}")
        else => continue
      }

      share = "teams/{party}/{section}/{path}"
      if reading is some(text) and not @shares.has(share) {
        expect report.any(
          line => "{line.label} {line.details}" == listing and covers(line.path, path)
        )
        @shares[share] = text
      }
    }
  }

  for share, text in @shares { expect (share, read_through(share)) == (share, some(text)) }
}

fn compare_two_splits(seed: u32, is_tangled: Bool) {
  var rng = random.new(seed)
  items = if is_tangled { any_tangle(edit rng) } else { any_items(edit rng) }
  with_drive(items.map(item => item[..]), [], () => {
    var history = History { first_names: link_some_files(edit rng, items) }
    link_some_links(edit rng, "drive")
    readings = Map.of(material("drive"), path => (path, read_through("drive/{path}")))
    main_host().edit_disk(disk => { disk.ignores_modes = true })
    readers.vary_permissions(edit rng)
    for round in 0..2 {
      history.has_drifted = round > 0 and rng.below(2) == 0
      if history.has_drifted { readers.vary_permissions(edit rng) }
      history.split_and_compare(edit rng, is_tangled)
      for path, reading in readings {
        if reading is not none { expect read_through(history.place(path)) == reading }
      }
    }
  })
}

test "two splits in a row match the model, cut no link and expose no file" (seed: u32)
    with scenarios {
  set_time_limit(120s)
  compare_two_splits(seed, is_tangled: false)
}

test "two splits of a tangle of links match the model, cut no link and expose no file" (seed: u32)
    with scenarios {
  set_time_limit(120s)
  compare_two_splits(seed, is_tangled: true)
}
