// The drive as it would be if what's in the owned folders were still in it.
import ./claims { Claim }
import ./handover { Holding }
import ./settlement { Ruling }
import ./tree { Tree }

// An entry of one of the holdings, or else of the drive.
pub data Origin { holding: Size?, at: Size }

// Each list has an item for each entry of the tree.
pub type Estate {
  pub readonly tree: Tree,
  pub readonly rulings: List<Frozen<Ruling>>,
  pub readonly origins: List<List<Origin>>,  // The drive's is first, and then the holders' by name.
  // Whether it's at or below a path that's in several places, and isn't a folder in all. Below such
  // a path, the tree only has what the drive does.
  pub readonly clashing: List<Bool>,
}

pub fn Estate.new(drive: Tree, holdings: [Holding], submitted: [Claim]) -> Estate {
  var entries = drive.entries
  for holding in holdings {
    entries.append(holding.tree.entries.filter(entry => not holding.clashing[entry.parent]))
  }

  whole = tree.assemble(drive.root, entries)
  var origins = List.filled(whole.entries.size, List<Origin>()), clashes = Set<Text>()
  for at, entry in drive.entries {
    origins[whole.position(entry.path)].push(Origin { holding: none, at })
  }

  for index, holding in holdings {
    for at, entry in holding.tree.entries {
      if holding.clashing[entry.parent] { continue }
      if holding.clashing[at] { clashes.add(entry.path) }
      origins[whole.position(entry.path)].push(Origin { holding: index, at })
    }
  }

  rulings = settlement.rule_on_paths(whole, submitted)
  Estate { clashing: whole.covered_by(clashes), tree: whole, rulings, origins }
}
