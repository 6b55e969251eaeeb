// Lemmas that tie the bids on an entry to the claims that cover its path.
part of settlement

spec fn Ruling.is_for(self, path: Str, submitted: [Claim]) -> Bool {
  @is_decided() and are_bids_on(@bids, path, submitted)
}

spec fn Ruling.is_decided(self) -> Bool {
  opaque
  @verdict.is_proper()
    and every team: Team { @verdict.involves(team) == rules.contends(team, @bids) }
}

spec fn are_bids_on(bids: [Bid], path: Str, submitted: [Claim]) -> Bool {
  opaque
  every each in submitted {
    if names.covers(each.path, path) { bids.has(bid_for(each)) }
  }
    and every bid in bids {
      any each in submitted { names.covers(each.path, path) and bid == bid_for(each) }
    }
}

spec fn is_above(top: Str, path: Str) -> Bool { top != path and names.covers(top, path) }

spec fn are_bids_above(bids: [Bid], path: Str, submitted: [Claim]) -> Bool {
  every each in submitted {
    if is_above(each.path, path) { bids.has(bid_for(each)) }
  }
    and every bid in bids {
      any each in submitted { is_above(each.path, path) and bid == bid_for(each) }
    }
}

proof fn bids_are_inherited(bids: [Bid], folder: Str, path: Str, submitted: [Claim]) {
  require are_bids_on(bids, folder, submitted), names.is_directly_in(path, folder)
  claim are_bids_above(bids, path, submitted)

  prove every each in submitted {
    is_above(each.path, path) == names.covers(each.path, folder)
  } by {
    names.covered_through_folder(each.path, folder, path)
  }
}

proof fn bids_are_completed(
  inherited: [Bid],
  here: [Claim],
  bids: [Bid],
  path: Str,
  submitted: [Claim],
) {
  require are_bids_above(inherited, path, submitted), bids == inherited + here.map(bid_for)
  require every each in here { submitted.has(each) and each.path == path }
  require every each in submitted {
    if each.path == path { here.has(each) }
  }

  claim are_bids_on(bids, path, submitted)

  prove every each in here { bids.has(bid_for(each)) }
  prove every bid in inherited { bids.has(bid) }
}

// Deciding by the depths of the bids is deciding by which claim is inside which.
proof fn best_claims_win(ruling: Ruling, path: Str, submitted: [Claim]) {
  require ruling.is_for(path, submitted)
  claim ruling.names_best_claimants(path, submitted)

  prove every one in submitted {
    every other in submitted {
      if names.covers(one.path, path) and names.covers(other.path, path) {
        (bid_for(one).depth <= bid_for(other).depth) == names.covers(one.path, other.path)
      }
    }
  } by {
    names.deeper_is_inside(one.path, other.path, path)
  }

  prove every each in submitted {
    if names.covers(each.path, path) {
      rules.seeks_to_own(bid_for(each), ruling.bids)
        == entitlement.asks_to_own(each, path, submitted)
    }
  }

  prove every team: Team {
    rules.contends(team, ruling.bids) == has_best_claim(team, path, submitted)
  }
}
