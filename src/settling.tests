// Settles late claims on generated drives with the real main, and compares the disk with a slow
// model of the rules. The model calls nothing of the program's.
import file_details
import io
import random { Rng }
import system
import unix
import server/scenarios { main_host, run_command }
import ./helpers { apply, apply_late, make, with_drive }
import ./model {
  Party, Wish, Word, covers, last_word, material, read_through, strongest_claimants, submit_wishes,
}
import ./readers

// A file, link or empty folder, in a holder's owned folder or else the drive.
data Item { holder: Party?, path: Text, is_folder: Bool, inode: Int? }

fn top_of(holder: Party?) -> Text {
  if holder is some(party) { "teams/{party}/owned" } else { "drive" }
}

fn Item.place(self) -> Text { "{top_of(@holder)}/{@path}" }

fn material_in(top: Str) -> List<Text> {
  if io.exists(system.any_path(top)) { material(system.any_path(top)) } else { [] }
}

fn take_stock() -> List<Item> {
  holders: List<Party?> = [none, :web, :pay, :ops]
  holders.flat_map(holder => material_in(top_of(holder)).map(path => {
    found = helpers.metadata(system.any_path("{top_of(holder)}/{path}"))
    inode: Int? = if found.kind is :file { found.inode } else { none }
    Item { holder, path, is_folder: found.kind is :folder, inode }
  }))
}

// Whether the path is at or below one that's in several places, and isn't a folder in all.
fn clashes(stock: [Item], path: Str) -> Bool {
  stock.any(file => {
    not file.is_folder
      and covers(file.path, path)
      and stock.any(other => other.holder != file.holder and covers(file.path, other.path))
  })
}

// Returns who would have the item, or dispute it, if it had no other names.
fn takers(stock: [Item], wishes: [Wish], item: Item) -> List<Party> {
  winners = strongest_claimants(wishes, item.path)
  holder = item.holder else return winners
  is_given_up = last_word(wishes, holder, item.path) is some(wish) and wish.word is not :owns
  if is_given_up and winners.size == 1 and not clashes(stock, item.path) {
    winners
  } else {
    [holder]
  }
}

fn settled(stock: [Item], wishes: [Wish], item: Item) -> Item {
  [taker] = takers(stock, wishes, item) else return item
  aliases = stock.filter(other => item.inode is not none and other.inode == item.inode)
  rivals = aliases.flat_map(alias => {
    // Handovers are decided first, and the drive's names go by how those turn out.
    if item.holder is none
        and alias.holder is not none
        and settled(stock, wishes, alias).holder is some(party) {
      [party]
    } else {
      takers(stock, wishes, alias)
    }
  })

  if rivals.all(party => party == taker) { Item { ..item, holder: taker } } else { item }
}

// Saves a few files in the drive and the owned folders, some as new names of files that are there.
fn save_more(edit rng: Rng, round: Int) {
  for _ in 0..rng.below(5) {
    stock = take_stock()
    like = stock[rng.below(stock.size)]
    holder = stock[rng.below(stock.size)].holder
    path = like.path + ["", "2", "2", "2", "/a"][rng.below(5)]
    is_taken = stock.any(other => {
      other.holder == holder and (covers(other.path, path) or covers(path, other.path))
    })

    if is_taken { continue }
    place = "{top_of(holder)}/{path}"
    make(".", [place])
    io.save(system.any_path(place), "{place} in round {round}")
    if rng.below(3) == 0 and helpers.metadata(system.any_path(like.place())).kind is :file {
      io.remove(system.any_path(place))
      file_details.make_hard_link(system.any_path(like.place()), system.any_path(place))
    }
  }
}

// Holders mostly give up what they don't claim again.
fn any_late_wishes(edit rng: Rng, stock: [Item]) -> List<Wish> {
  var wishes = model.any_wishes(edit rng, stock.map(item => item.path))
  for party in Party.all {
    word = [Word.releases, :releases, :refers, :copies, :owns].get(rng.below(6)) else continue
    wishes.push(Wish { party, word, path: "." })
  }

  wishes
}

// Closes each folder that the split is blocked by, as an administrator would. Returns false if
// one isn't there yet.
fn mend_open_folders() -> Bool {
  here = io.Folder.open_to_read(".")
  loop {
    planned = run_command("plan drive claims teams --late")
    if planned.exit_code == 0 { return true }
    line = planned.stdout.lines().last() else panic("it's blocked")
    expect line.contains("is open to more people")
    folder = "teams/{line.words().list()[1].trim_suffix(",")}"
    kind = (here.stat(folder)?.kind) catch io.Error { reason: :link, .. } { none }
    if kind != :folder { return false }
    readers.close(folder)
  }
}

// Returns what each party's references read as, by every path that's in stock.
fn read_references(stock: [Item]) -> Map<Text, Text> {
  var readings = Map<Text, Text>()
  for party in Party.all {
    for item in stock {
      reference = "teams/{party}/references/{item.path}"
      if read_through(reference) is some(text) { readings[reference] = text }
    }
  }

  readings
}

// Returns each copy and reference that's lacking, with what it should read as once it's settled.
fn expected_shares(stock: [Item], wishes: [Wish]) -> Map<Text, Text?> {
  var shares = Map<Text, Text?>()
  for item in stock.filter(each => not clashes(stock, each.path)) {
    text = read_through(item.place()) else continue
    for party in Party.all {
      is_kept = item.holder == party and settled(stock, wishes, item).holder == party
      for (word, section) in [(Word.copies, "copies"), (Word.refers, "references")] {
        share = "teams/{party}/{section}/{item.path}"
        if read_through(share) is not none { continue }
        is_due = last_word(wishes, party, item.path)?.word == word and not is_kept
        shares[share] = if is_due { text } else { none }
      }
    }
  }

  shares
}

fn settle_and_compare(stock: [Item], wishes: [Wish]) {
  submit_wishes(wishes)
  fates = stock.map(item => settled(stock, wishes, item))
  planned = run_command("plan drive claims teams --late")
  if planned.stdout.contains("is in the way") {
    expect planned.exit_code == 1 and stock.any(item => clashes(stock, item.path))
    return
  }

  model.mend_guarded_names("--late")
  if not mend_open_folders() { return }
  readings = stock.map(item => read_through(item.place()))
  references = read_references(stock)
  shares = expected_shares(stock, wishes)
  readable = readers.who_reads_what()
  late_lines = apply_late().filter(line => line.starts_with("late"))

  afterwards = run_command("plan drive claims teams").stdout
  expect late_lines.join("\n")
    == afterwards.lines().filter(line => line.starts_with("late")).join("\n")
  expect readers.who_reads_what().difference(readable).keys() == []
  expect Set.of(take_stock().filter(item => not item.is_folder))
    == Set.of(fates.filter(item => not item.is_folder))
  for at, fate in fates {
    if fate.is_folder { expect io.exists(system.any_path(fate.place())) }
    if readings[at] is some(text) {
      expect (fate, read_through(fate.place())) == (fate, some(text))
    }
  }

  for reference, text in references {
    expect (reference, read_through(reference)) == (reference, some(text))
  }

  for share, text in shares {
    // A reference to a branch also leads to whatever joins that branch, asked for or not.
    if text is none and share.contains("/references/") { continue }
    expect (share, read_through(share)) == (share, text)
  }
}

test "late claims are settled as in the model, cut no link and expose no file" (seed: u32)
    with scenarios {
  set_time_limit(120s)
  var rng = random.new(seed)
  with_drive(model.any_items(edit rng).map(item => item[..]), [], () => {
    main_host().edit_disk(disk => { disk.ignores_modes = true })
    submit_wishes(
      model.any_wishes(edit rng, material("drive")) + [Wish { party: :ops, word: :owns, path: "." }]
    )
    _ = apply()
    model.link_some_links(edit rng, "teams/ops/owned")
    for round in 0..2 {
      save_more(edit rng, round)
      if rng.below(4) == 0 { readers.vary_permissions(edit rng) }
      stock = take_stock()
      settle_and_compare(stock, any_late_wishes(edit rng, stock))
    }
  })
}

// Returns the lines that the index should have, going by what's on the disk now.
fn expected_index(fresh: unix.Metadata) -> List<Text> {
  var owned = List<(List<Text>, Text)>()
  for item in take_stock() {
    team = (item.holder else continue).name
    if not item.is_folder and readers.is_plain_to_readers_of(fresh, team, item.path) {
      owned.push((item.path.split('/').map(name => Text(name)), team))
    }
  }

  owned.sorted().map(((names, team)) => "{names.join("/")}\t{team}\n")
}

fn index_and_compare(options: Str) {
  before = read_through("teams/index.txt")
  earlier = file_details.metadata("teams/index.txt", false)
  planned = run_command("plan drive claims teams {options}")
  expect read_through("teams/index.txt") == before
  expect run_command("apply drive claims teams {options}") == planned
  after = read_through("teams/index.txt")
  if planned.stdout.contains("blocked") {
    expect planned.exit_code == 1 and after == before
    return
  }

  top = helpers.metadata("drive")
  fresh = unix.Metadata { ..top, kind: :file, mode: (top.mode & 0o044) | 0o600, user: 0 }
  is_kept =
    after == before and earlier is some(old_one) and not readers.has_more_readers(old_one, fresh)
  (found, due) =
    (helpers.metadata("teams/index.txt"), if is_kept { earlier else fresh } else { fresh })
  expect (found.mode, found.user, found.group) == (due.mode, due.user, due.group)

  lines = expected_index(fresh)
  expect planned.exit_code == 0 and after == "# divide index\n{lines.join("")}"
  expect planned.stdout.lines().filter(line => line.starts_with("index")).join("\n")
    == (if is_kept { "" } else { "index     {lines.size} listed in index.txt" })
  expect not run_command("apply drive claims teams {options}").stdout.contains("index")
}

test "the index lists just what teams own and its readers could find" (seed: u32) with scenarios {
  set_time_limit(120s)
  var rng = random.new(seed)
  with_drive(model.any_items(edit rng).map(item => item[..]), [], () => {
    main_host().edit_disk(disk => { disk.ignores_modes = true })
    for round in 0..3 {
      if rng.below(3) == 0 { readers.vary_permissions(edit rng) }
      submit_wishes(any_late_wishes(edit rng, take_stock()))
      index_and_compare(if rng.below(3) == 0 { "--index" } else { "--index --late" })
      save_more(edit rng, round)
    }
  })
}

test "however permissions change, it has no reader that a new one wouldn't" (seed: u32)
    with scenarios {
  set_time_limit(120s)
  var rng = random.new(seed)
  with_drive(["a"], ["ops: own a"], () => {
    main_host().edit_disk(disk => { disk.ignores_modes = true })
    for _ in 0..6 {
      index_and_compare("--index")
      readers.vary_permissions(edit rng)
    }
  })
}
