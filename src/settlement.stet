// Applies the claims to every file and folder in the old drive.
import ./branches
import ./claims { Claim, Team }
import ./entitlement { claims_a_name, has_a_name, has_best_claim, is_contender }
import ./names
import ./parts { Parts }
import ./rules { Bid, Verdict }
import ./steps { Home }
import ./tree { Entry, Inode, Tree }

part proofs/settlement

pub data Ruling {
  bids: List<Bid>,
  verdict: Verdict,
  copiers: Set<Team>,
  referrers: Set<Team>,
  yielders: Set<Team>,  // The teams that give the entry up, if they have it.
}

pub fn Ruling.winner(self) -> Team? {
  if @verdict is :owned(team) { team } else { none }
}

pub type Settlement {
  // There's one for each entry of the drive. An entry that no claim names shares its folder's.
  rulings: List<Frozen<Ruling>>,
  parts: Parts,
}

// `kept` has the names of files with hard links that stay where they are in the teams' folder.
pub fn settle(drive: Tree, kept: [Entry], submitted: [Claim]) -> Settlement {
  claim result.follows(drive, kept, submitted)

  var rulings = rule_on_paths(drive, submitted)
  spec by_path = rulings
  reconcile_hard_links(drive, kept, edit rulings)
  prove every at in 0..rulings.size {
    rulings[at].names_contenders(drive.entries[at], drive, kept, submitted)
  } by {
    reconciled_is_right(rulings[at], at, drive, kept, by_path, submitted)
  }

  Settlement { parts: Parts(drive, at => own_home(drive, at, rulings[at])), rulings }
}

// Each entry's verdict names exactly the teams that contend for it.
pub spec fn Settlement.follows(self, drive: Tree, kept: [Entry], submitted: [Claim]) -> Bool {
  @rulings.size == drive.entries.size and every at in 0..@rulings.size {
    @rulings[at].names_contenders(drive.entries[at], drive, kept, submitted)
  }
}

spec fn Ruling.names_contenders(
  self,
  entry: Entry,
  drive: Tree,
  kept: [Entry],
  submitted: [Claim],
) -> Bool {
  opaque
  @verdict.is_proper() and every team: Team {
    @verdict.involves(team) == is_contender(team, entry, drive, kept, submitted)
  }
}

pub spec fn Ruling.names_best_claimants(self, path: Str, submitted: [Claim]) -> Bool {
  @verdict.is_proper() and every team: Team {
    @verdict.involves(team) == has_best_claim(team, path, submitted)
  }
}

pub spec fn Ruling.names_yielders(self, path: Str, submitted: [Claim]) -> Bool {
  every team: Team {
    @yielders.has(team) == entitlement.gives_up(team, path, submitted)
  }
}

// Returns a ruling for each entry, by its path alone.
pub fn rule_on_paths(within: Tree, submitted: [Claim]) -> List<Frozen<Ruling>> {
  claim result.size == within.entries.size
  claim every at in 0..result.size {
    result[at].names_best_claimants(within.entries[at].path, submitted)
      and result[at].names_yielders(within.entries[at].path, submitted)
  } by {
    best_claims_win(result[at], within.entries[at].path, submitted)
  }

  by_path = submitted.group_by(each => each.path)
  unclaimed = Frozen.of(rule_on([]))
  var rulings = List<Frozen<Ruling>>()
  for at, entry in within.entries {
    invariant rulings.size == at
    invariant every done in 0..at { rulings[done].is_for(within.entries[done].path, submitted) }

    proof tree.entry_is_in_its_parent(within.entries, at)
    inherited = if at == 0 { unclaimed } else { rulings[entry.parent] }
    prove are_bids_above(inherited.bids, entry.path, submitted) by {
      if at > 0 {
        bids_are_inherited(inherited.bids, within.entries[entry.parent].path, entry.path, submitted)
      }
    }

    ruling = match by_path.get(entry.path) {
      none => inherited
      some(here) => {
        // Repeats are dropped, since every bid is compared with every other.
        bids = inherited.bids + Set.of(here.map(bid_for)).keys()
        proof bids_are_completed(inherited.bids, here, bids, entry.path, submitted)
        Frozen.of(rule_on(bids))
      }
    }

    rulings.push(ruling)
  }

  rulings
}

// A file can't have two owners under two names. So all the teams that would get one of its names,
// or already have one, are in dispute over those that are claimed.
fn reconcile_hard_links(drive: Tree, kept: [Entry], edit rulings: List<Frozen<Ruling>>) {
  require rulings.size == drive.entries.size
  claim rulings.size == drive.entries.size
  claim every at in 0..rulings.size {
    is_reconciled(rulings[at].verdict, at, drive, kept, old rulings)
  }

  contenders = find_contenders(drive, rulings, find_keepers(kept))
  for at, entry in drive.entries {
    inode = entry.shared_inode else continue
    if rulings[at].verdict is :unclaimed { continue }
    verdict = Verdict.among(contenders[inode])
    rulings[at].edit_value(ruling => { ruling.verdict = verdict })
  }
}

// Returns the file and the owner of each of these names that's in an owned folder.
fn find_keepers(kept: [Entry]) -> List<(Inode, Team)> {
  claim every inode: Inode {
    every team: Team { result.has((inode, team)) == has_a_name(team, inode, kept) }
  }

  kept.filter_map(entry => some((try entry.shared_inode, try steps.owner_of(entry.path))))
}

// For each file with hard links, returns the teams that have the best claim to one of its names in
// the drive, and the `keepers`, which have a name of it in their owned folders.
pub fn find_contenders(
  drive: Tree,
  rulings: [Frozen<Ruling>],
  keepers: [(Inode, Team)],
) -> Map<Inode, Set<Team>> {
  require rulings.size == drive.entries.size
  claim every inode: Inode {
    every team: Team {
      lists(result, inode, team)
        == (keepers.has((inode, team)) or gets_a_name(team, inode, drive.entries, rulings))
    }
  }

  var contenders = Map<Inode, Set<Team>>()
  for at, (file, keeper) in keepers {
    invariant every inode: Inode {
      every team: Team {
        lists(contenders, inode, team) == keepers[..at].has((inode, team))
      }
    }

    contenders.get_or_insert(file, Set()).add(keeper)
  }

  for at, entry in drive.entries {
    invariant every inode: Inode {
      every team: Team {
        lists(contenders, inode, team)
          == (keepers.has((inode, team)) or gets_a_name(team, inode, drive.entries[..at], rulings))
      }
    }

    inode = entry.shared_inode else continue
    contenders.get_or_insert(inode, Set()).add_all(rulings[at].verdict.teams())
  }

  contenders
}

// A folder's owner always gets it. One that nobody owns is only kept where it holds something.
fn own_home(drive: Tree, at: Size, ruling: Ruling) -> Home? {
  if ruling.verdict is :owned(team) { return Home.owned(team) }
  if drive.is_material(at) { Home.old_drive } else { none }
}

pub fn bid_for(submitted: Claim) -> Bid {
  Bid { team: submitted.team, ask: submitted.ask, depth: names.depth(submitted.path) }
}

fn rule_on(take bids: List<Bid>) -> Ruling {
  claim result.bids == old bids and result.is_decided()

  copiers = Set.of(rules.standing(bids, :to_copy).map(bid => bid.team))
  referrers = Set.of(rules.standing(bids, :to_refer).map(bid => bid.team))
  Ruling { verdict: rules.decide(bids), copiers, referrers, yielders: rules.yielders(bids), bids }
}

pub fn Settlement.verdict(self, at: Size) -> read Verdict { @rulings[at].verdict }

pub fn Settlement.owner(self, at: Size) -> Team? { @rulings[at].winner() }

pub fn Settlement.ruling(self, at: Size) -> read Ruling { @rulings[at] }

// The top of the old drive remains even if nothing is left in it.
pub fn Settlement.has_part_in(self, at: Size, home: Home) -> Bool {
  @parts.has_one_in(at, home) or (at == 0 and home is :old_drive)
}

pub fn Settlement.home(self, at: Size) -> Home {
  remainder: Home? = if @has_part_in(at, :old_drive) { Home.old_drive } else { none }
  @parts.home_for_links(at, @owner(at), remainder)
}

pub fn Settlement.is_divided(self, at: Size) -> Bool { @parts.has_one_outside(at, @home(at)) }

// Returns the largest branches that have one owner throughout. Those that are `fixed` in place
// don't count, though what's in them may.
pub fn Settlement.movable(self, ends: [Size], fixed: [Bool]) -> List<Size> {
  require ends.size == @rulings.size, fixed.size == ends.size

  // A branch never moves whole if something inside it is another team's, disputed or unclaimed.
  claim every top in result {
    @rulings[top].verdict is :owned(team)
      and every inside in top..ends[top] { @rulings[inside].verdict == :owned(team) }
  }

  // Nothing moves twice.
  claim every i in 0..result.size {
    every j in 0..i { ends[result[j]] <= result[i] }
  }

  // Every file that has an owner moves.
  claim every at in 0..ends.size {
    if ends[at] == at + 1 and @rulings[at].verdict is :owned(_) and not fixed[at] {
      any top in result { top <= at < ends[top] }
    }
  }

  owners = List.filled_by(ends.size, at => if fixed[at] { none } else { @owner(at) })
  branches.largest_uniform(ends, owners)
}

// Returns the largest branches that are unclaimed, or in one dispute, throughout.
pub fn Settlement.leftovers(self, drive: Tree) -> List<Size> {
  require drive.entries.size == @rulings.size

  // No material that stays behind is left out.
  claim every at in 0..@rulings.size {
    if drive.is_material(at) and @verdict(at) is not :owned(_) {
      any top in result {
        top <= at < drive.entries[top].end and @verdict(top) == @verdict(at)
      }
    }
  }

  verdicts: List<Verdict?> = List.filled_by(@rulings.size, at => {
    if at == 0 or @verdict(at) is :owned(_) { none } else { some(@verdict(at)) }
  })

  branches.largest_uniform(drive.ends(), verdicts)
}
