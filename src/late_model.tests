// Settles late claims on generated drives with the real main, and compares the disk with a slow
// model of the rules. The model calls nothing of the program's.
import io
import random
import system
import server/scenarios { main_host, run_command }
import ./helpers { apply, apply_late, with_drive }
import ./inventory { Item, any_late_wishes, save_more, take_stock }
import ./model {
  Party, Wish, Word, covers, last_word, material, read_through, strongest_claimants, submit_wishes,
}
import ./readers

// Whether the path is at or below one that's in several places, and isn't a folder in all.
fn clashes(stock: [Item], path: Str) -> Bool {
  stock.any(file => {
    not file.is_folder
      and covers(file.path, path)
      and stock.any(other => other.holder != file.holder and covers(file.path, other.path))
  })
}

// Returns who would have the item, or dispute it, if it had no other names.
fn takers(stock: [Item], wishes: [Wish], item: Item) -> List<Party> {
  winners = strongest_claimants(wishes, item.path)
  holder = item.holder else return winners
  is_given_up = last_word(wishes, holder, item.path) is some(wish) and wish.word is not :owns
  if is_given_up and winners.size == 1 and not clashes(stock, item.path) {
    winners
  } else {
    [holder]
  }
}

fn settled(stock: [Item], wishes: [Wish], item: Item) -> Item {
  [taker] = takers(stock, wishes, item) else return item
  aliases = stock.filter(other => item.inode is not none and other.inode == item.inode)
  rivals = aliases.flat_map(alias => {
    // Handovers are decided first, and the drive's names go by how those turn out.
    if item.holder is none
        and alias.holder is not none
        and settled(stock, wishes, alias).holder is some(party) {
      [party]
    } else {
      takers(stock, wishes, alias)
    }
  })

  if rivals.all(party => party == taker) { Item { ..item, holder: taker } } else { item }
}

// Closes each folder that the split is blocked by, as an administrator would. Returns false if
// one isn't there yet.
fn mend_open_folders() -> Bool {
  here = io.Folder.open_to_read(".")
  loop {
    planned = run_command("plan drive claims teams --late")
    if planned.exit_code == 0 { return true }
    line = planned.stdout.lines().last() else panic("it's blocked")
    expect line.contains("is open to more people")
    folder = "teams/{line.words().list()[1].trim_suffix(",")}"
    kind = (here.stat(folder)?.kind) catch io.Error { reason: :link, .. } { none }
    if kind != :folder { return false }
    readers.close(folder)
  }
}

// Returns what each party's references read as, by every path that's in stock.
fn read_references(stock: [Item]) -> Map<Text, Text> {
  var readings = Map<Text, Text>()
  for party in Party.all {
    for item in stock {
      reference = "teams/{party}/references/{item.path}"
      if read_through(reference) is some(text) { readings[reference] = text }
    }
  }

  readings
}

// Returns each copy and reference that's lacking, with what it should read as once it's settled.
fn expected_shares(stock: [Item], wishes: [Wish]) -> Map<Text, Text?> {
  var shares = Map<Text, Text?>()
  for item in stock.filter(each => not clashes(stock, each.path)) {
    text = read_through(item.place()) else continue
    for party in Party.all {
      is_kept = item.holder == party and settled(stock, wishes, item).holder == party
      for (word, section) in [(Word.copies, "copies"), (Word.refers, "references")] {
        share = "teams/{party}/{section}/{item.path}"
        if read_through(share) is not none { continue }
        is_due = last_word(wishes, party, item.path)?.word == word and not is_kept
        shares[share] = if is_due { text } else { none }
      }
    }
  }

  shares
}

fn settle_and_compare(stock: [Item], wishes: [Wish]) {
  submit_wishes(wishes)
  fates = stock.map(item => settled(stock, wishes, item))
  planned = run_command("plan drive claims teams --late")
  if planned.stdout.contains("is in the way") {
    expect planned.exit_code == 1 and stock.any(item => clashes(stock, item.path))
    return
  }

  model.mend_guarded_names("--late")
  if not mend_open_folders() { return }
  readings = stock.map(item => read_through(item.place()))
  references = read_references(stock)
  shares = expected_shares(stock, wishes)
  readable = readers.who_reads_what()
  late_lines = apply_late().filter(line => line.starts_with("late"))

  afterwards = run_command("plan drive claims teams").stdout
  expect late_lines.join("\n")
    == afterwards.lines().filter(line => line.starts_with("late")).join("\n")
  expect readers.who_reads_what().difference(readable).keys() == []
  expect Set.of(take_stock().filter(item => not item.is_folder))
    == Set.of(fates.filter(item => not item.is_folder))
  for at, fate in fates {
    if fate.is_folder { expect io.exists(system.any_path(fate.place())) }
    if readings[at] is some(text) {
      expect (fate, read_through(fate.place())) == (fate, some(text))
    }
  }

  for reference, text in references {
    expect (reference, read_through(reference)) == (reference, some(text))
  }

  for share, text in shares {
    // A reference to a branch also leads to whatever joins that branch, asked for or not.
    if text is none and share.contains("/references/") { continue }
    expect (share, read_through(share)) == (share, text)
  }
}

test "late claims are settled as in the model, cut no link and expose no file" (seed: u32)
    with scenarios {
  set_time_limit(120s)
  var rng = random.new(seed)
  with_drive(model.any_items(edit rng).map(item => item[..]), [], () => {
    main_host().edit_disk(disk => { disk.ignores_modes = true })
    submit_wishes(
      model.any_wishes(edit rng, material("drive")) + [Wish { party: :ops, word: :owns, path: "." }]
    )
    _ = apply()
    model.link_some_links(edit rng, "teams/ops/owned")
    for round in 0..2 {
      save_more(edit rng, round)
      if rng.below(4) == 0 { readers.vary_permissions(edit rng) }
      stock = take_stock()
      settle_and_compare(stock, any_late_wishes(edit rng, stock))
    }
  })
}
