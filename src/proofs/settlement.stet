// Terms and lemmas that tie an entry's ruling to the claims that cover it, and to its hard links.
part of settlement

spec fn Ruling.is_for(self, path: Str, submitted: [Claim]) -> Bool {
  @is_decided() and are_bids_on(@bids, path, submitted)
}

spec fn Ruling.is_decided(self) -> Bool {
  opaque
  @verdict.is_proper()
    and every team: Team { @verdict.involves(team) == rules.contends(team, @bids) }
    and every team: Team { @yielders.has(team) == rules.yields(team, @bids) }
}

spec fn are_bids_on(bids: [Bid], path: Str, submitted: [Claim]) -> Bool {
  opaque
  every each in submitted {
    if names.covers(each.path, path) { bids.has(bid_for(each)) }
  }
    and every bid in bids {
      any each in submitted { names.covers(each.path, path) and bid == bid_for(each) }
    }
}

spec fn is_above(top: Str, path: Str) -> Bool { top != path and names.covers(top, path) }

spec fn are_bids_above(bids: [Bid], path: Str, submitted: [Claim]) -> Bool {
  every each in submitted {
    if is_above(each.path, path) { bids.has(bid_for(each)) }
  }
    and every bid in bids {
      any each in submitted { is_above(each.path, path) and bid == bid_for(each) }
    }
}

proof fn bids_are_inherited(bids: [Bid], folder: Str, path: Str, submitted: [Claim]) {
  require are_bids_on(bids, folder, submitted), names.is_directly_in(path, folder)
  claim are_bids_above(bids, path, submitted)

  // This is why an entry only has to look at its folder's ruling, and at the claims that name it.
  prove every each in submitted {
    is_above(each.path, path) == names.covers(each.path, folder)
  } by {
    // No path lies between an entry and its folder.
    names.covered_through_folder(each.path, folder, path)
  }
}

proof fn bids_are_completed(
  inherited: [Bid],
  here: [Claim],
  bids: [Bid],
  path: Str,
  submitted: [Claim],
) {
  require are_bids_above(inherited, path, submitted)
  require every bid: Bid {
    bids.has(bid) == (inherited.has(bid) or here.map(bid_for).has(bid))
  }

  require every each in here { submitted.has(each) and each.path == path }
  require every each in submitted {
    if each.path == path { here.has(each) }
  }

  claim are_bids_on(bids, path, submitted)
}

// Deciding by the depths of the bids is deciding by which claim is inside which.
proof fn best_claims_win(ruling: Ruling, path: Str, submitted: [Claim]) {
  require ruling.is_for(path, submitted)
  claim ruling.names_best_claimants(path, submitted)
  claim ruling.names_yielders(path, submitted)

  prove every one in submitted {
    every other in submitted {
      if names.covers(one.path, path) and names.covers(other.path, path) {
        (bid_for(one).depth <= bid_for(other).depth) == names.covers(one.path, other.path)
      }
    }
  } by {
    names.deeper_is_inside(one.path, other.path, path)
  }

  prove every each in submitted {
    if names.covers(each.path, path) {
      rules.seeks_to_own(bid_for(each), ruling.bids)
        == entitlement.asks_to_own(each, path, submitted)
    }
  }
}

spec fn lists(contenders: Map<Inode, Set<Team>>, inode: Inode, team: Team) -> Bool {
  contenders.get(inode) is some(teams) and teams.has(team)
}

spec fn gets_a_name(team: Team, inode: Inode, entries: [Entry], rulings: [Frozen<Ruling>]) -> Bool {
  any at in 0..entries.size {
    at < rulings.size and entries[at].shared_inode == inode and rulings[at].verdict.involves(team)
  }
}

// Whether this is the entry's verdict once hard links are taken into account.
spec fn is_reconciled(
  verdict: Verdict,
  at: Int,
  drive: Tree,
  kept: [Entry],
  by_path: [Frozen<Ruling>],
) -> Bool {
  if not (0 <= at < by_path.size and at < drive.entries.size) { return false }
  inode = drive.entries[at].shared_inode else return identical(verdict, by_path[at].verdict)
  if by_path[at].verdict is :unclaimed { return verdict is :unclaimed }
  verdict.is_proper() and every team: Team {
    verdict.involves(team)
      == (has_a_name(team, inode, kept) or gets_a_name(team, inode, drive.entries, by_path))
  }
}

proof fn reconciled_is_right(
  ruling: Ruling,
  at: Size,
  drive: Tree,
  kept: [Entry],
  by_path: [Frozen<Ruling>],
  submitted: [Claim],
) {
  require by_path.size == drive.entries.size,
    is_reconciled(ruling.verdict, at, drive, kept, by_path)
  require every i in 0..by_path.size {
    by_path[i].names_best_claimants(drive.entries[i].path, submitted)
  }

  claim ruling.names_contenders(drive.entries[at], drive, kept, submitted)

  path = drive.entries[at].path
  match by_path[at].verdict {
    :unclaimed => {}
    :owned(team) => { prove has_best_claim(team, path, submitted) }
    :disputed(rivals) => {
      // Any one of the rivals shows that the name is claimed.
      prove has_best_claim(rivals.keys()[0], path, submitted)
    }
  }
}

// An entry has an owner exactly when that team is its only contender.
pub proof fn owner_is_entitled(
  settled: Settlement,
  drive: Tree,
  kept: [Entry],
  submitted: [Claim],
  at: Size,
  team: Team,
) {
  require settled.follows(drive, kept, submitted), at < drive.entries.size
  claim (settled.verdict(at) == :owned(team))
    == entitlement.is_entitled(team, drive.entries[at], drive, kept, submitted)

  if entitlement.is_entitled(team, drive.entries[at], drive, kept, submitted) {
    rules.same_teams_same_verdict(settled.verdict(at), :owned(team))
  }
}
