// Lists what the drive and the owned folders hold, and generates changes to that and claims on it,
// for the models of late claims and of the index.
import file_details
import io
import random { Rng }
import system
import ./helpers { make }
import ./model { Party, Wish, Word, covers, material }

// A file, link or empty folder, in a holder's owned folder or else the drive.
pub data Item { holder: Party?, path: Text, is_folder: Bool, inode: Int? }

fn top_of(holder: Party?) -> Text {
  if holder is some(party) { "teams/{party}/owned" } else { "drive" }
}

pub fn Item.place(self) -> Text { "{top_of(@holder)}/{@path}" }

fn material_in(top: Str) -> List<Text> {
  if io.exists(system.any_path(top)) { material(system.any_path(top)) } else { [] }
}

pub fn take_stock() -> List<Item> {
  holders: List<Party?> = [none, :web, :pay, :ops]
  holders.flat_map(holder => material_in(top_of(holder)).map(path => {
    found = helpers.metadata(system.any_path("{top_of(holder)}/{path}"))
    inode: Int? = if found.kind is :file { found.inode } else { none }
    Item { holder, path, is_folder: found.kind is :folder, inode }
  }))
}

// Saves a few files in the drive and the owned folders, some as new names of files that are there.
pub fn save_more(edit rng: Rng, round: Int) {
  for _ in 0..rng.below(5) {
    stock = take_stock()
    like = stock[rng.below(stock.size)]
    holder = stock[rng.below(stock.size)].holder
    path = like.path + ["", "2", "2", "2", "/a"][rng.below(5)]
    is_taken = stock.any(other => {
      other.holder == holder and (covers(other.path, path) or covers(path, other.path))
    })

    if is_taken { continue }
    place = "{top_of(holder)}/{path}"
    make(".", [place])
    io.save(system.any_path(place), "{place} in round {round}")
    if rng.below(3) == 0 and helpers.metadata(system.any_path(like.place())).kind is :file {
      io.remove(system.any_path(place))
      file_details.make_hard_link(system.any_path(like.place()), system.any_path(place))
    }
  }
}

// Holders mostly give up what they don't claim again.
pub fn any_late_wishes(edit rng: Rng, stock: [Item]) -> List<Wish> {
  var wishes = model.any_wishes(edit rng, stock.map(item => item.path))
  for party in Party.all {
    word = [Word.releases, :releases, :refers, :copies, :owns].get(rng.below(6)) else continue
    wishes.push(Wish { party, word, path: "." })
  }

  wishes
}
