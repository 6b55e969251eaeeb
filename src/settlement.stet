// Applies the claims to every file and folder in the old drive.
import ./branches
import ./claims { Claim, Team }
import ./rules { Bid, Verdict }
import ./tree { Tree }

data Ruling { bids: List<Bid>, verdict: Verdict }

// There's a ruling for each entry of the drive. One that no claim names shares its folder's.
pub type Settlement { rulings: List<Frozen<Ruling>>, remaining: List<Bool> }

pub fn settle(drive: Tree, submitted: [Claim]) -> Settlement {
  by_path = submitted.group_by(each => each.path)
  unclaimed = Frozen.of(Ruling { bids: [], verdict: :unclaimed })
  var rulings = List<Frozen<Ruling>>()
  for at, entry in drive.entries {
    inherited = if at == 0 { unclaimed } else { rulings[entry.parent] }
    rulings.push(match by_path.get(entry.path) {
      none => inherited
      some(here) => Frozen.of(rule_on(inherited.bids + here.map(bid_for)))
    })
  }

  Settlement { remaining: find_remaining(drive, rulings), rulings }
}

// What has no owner remains, along with the folders that hold it.
fn find_remaining(drive: Tree, rulings: [Frozen<Ruling>]) -> List<Bool> {
  var remaining = List.filled_by(rulings.size, at => at == 0)
  for at, entry in reverse drive.entries {
    if drive.is_material(at) and rulings[at].verdict is not :owned(_) { remaining[at] = true }
    if remaining[at] { remaining[entry.parent] = true }
  }

  remaining
}

fn bid_for(submitted: Claim) -> Bid {
  depth = if submitted.path.is_empty() { 0 } else { submitted.path.count("/") + 1 }
  Bid { team: submitted.team, ask: submitted.ask, depth }
}

fn rule_on(take bids: List<Bid>) -> Ruling { Ruling { verdict: rules.decide(bids), bids } }

pub fn Settlement.verdict(self, at: Size) -> read Verdict { @rulings[at].verdict }

pub fn Settlement.owner(self, at: Size) -> Team? {
  if @rulings[at].verdict is :owned(team) { team } else { none }
}

pub fn Settlement.remains(self, at: Size) -> Bool { @remaining[at] }

// Returns the largest branches that have one owner throughout. Those that are `fixed` in place
// don't count, though what's in them may.
pub fn Settlement.movable(self, ends: [Size], fixed: [Bool]) -> List<Size> {
  require ends.size == @rulings.size, fixed.size == ends.size

  // A branch never moves whole if something inside it is another team's, disputed or unclaimed.
  claim every top in result {
    @rulings[top].verdict is :owned(team)
      and every inside in top..ends[top] { @rulings[inside].verdict == :owned(team) }
  }

  // Nothing moves twice.
  claim every i in 0..result.size {
    every j in 0..i { ends[result[j]] <= result[i] }
  }

  // Every file that has an owner moves.
  claim every at in 0..ends.size {
    if ends[at] == at + 1 and @rulings[at].verdict is :owned(_) and not fixed[at] {
      any top in result { top <= at < ends[top] }
    }
  }

  owners = List.filled_by(ends.size, at => if fixed[at] { none } else { @owner(at) })
  branches.largest_uniform(ends, owners)
}

// Returns the largest branches that are unclaimed, or in one dispute, throughout.
pub fn Settlement.leftovers(self, drive: Tree) -> List<Size> {
  verdicts: List<Verdict?> = List.filled_by(@rulings.size, at => {
    if at == 0 or @verdict(at) is :owned(_) { none } else { some(@verdict(at)) }
  })

  branches.largest_uniform(drive.ends(), verdicts)
}
