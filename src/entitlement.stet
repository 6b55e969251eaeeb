// Who should get what, stated for the proofs in terms of claims and paths alone. None of it runs.
import ./claims { Claim, Team }
import ./names { covers }
import ./steps
import ./tree { Entry, Inode, Tree }

// Whether this is a claim to own the path, and its team has made no narrower claim on it.
pub spec fn asks_to_own(asked: Claim, path: Str, submitted: [Claim]) -> Bool {
  asked.ask == :to_own and covers(asked.path, path) and every other in submitted {
    if other.team == asked.team and covers(other.path, path) { covers(other.path, asked.path) }
  }
}

// Whether the team asks to own the path, and nobody does so by a narrower claim.
pub spec fn has_best_claim(team: Team, path: Str, submitted: [Claim]) -> Bool {
  opaque
  any asked in submitted {
    asked.team == team and asks_to_own(asked, path, submitted) and every other in submitted {
      if asks_to_own(other, path, submitted) { covers(other.path, asked.path) }
    }
  }
}

// Whether the team has a claim that covers the path, and its most specific one isn't to own it.
pub spec fn gives_up(team: Team, path: Str, submitted: [Claim]) -> Bool {
  opaque
  has_spoken = any asked in submitted { asked.team == team and covers(asked.path, path) }
  has_spoken and every asked in submitted {
    not (asked.team == team and asks_to_own(asked, path, submitted))
  }
}

// Whether the holder gives the path up, and the team alone has the best claim to it.
pub spec fn may_take_over(team: Team, holder: Team, path: Str, submitted: [Claim]) -> Bool {
  opaque
  gives_up(holder, path, submitted)
    and every rival: Team { has_best_claim(rival, path, submitted) == (rival == team) }
}

// A lone contender owns the entry, and several are in dispute over it. For a claimed name of a file
// with hard links, they're the teams that keep, or have the best claim to, any of its names.
pub spec fn is_contender(
  team: Team,
  entry: Entry,
  drive: Tree,
  kept: [Entry],
  submitted: [Claim],
) -> Bool {
  opaque
  inode = entry.shared_inode else return has_best_claim(team, entry.path, submitted)
  is_claimed = any claimant: Team { has_best_claim(claimant, entry.path, submitted) }
  is_claimed
    and (has_a_name(team, inode, kept) or claims_a_name(team, inode, drive.entries, submitted))
}

pub spec fn has_a_name(team: Team, inode: Inode, held: [Entry]) -> Bool {
  any entry in held {
    entry.shared_inode == inode and steps.owner_of(entry.path) == team
  }
}

pub spec fn claims_a_name(team: Team, inode: Inode, entries: [Entry], submitted: [Claim]) -> Bool {
  any entry in entries {
    entry.shared_inode == inode and has_best_claim(team, entry.path, submitted)
  }
}

// Whether the team is the entry's only contender.
pub spec fn is_entitled(
  team: Team,
  entry: Entry,
  drive: Tree,
  kept: [Entry],
  submitted: [Claim],
) -> Bool {
  every rival: Team {
    is_contender(rival, entry, drive, kept, submitted) == (rival == team)
  }
}

// Hard links never hand a team a name that another has as good a claim to, or that it didn't claim.
pub proof fn only_the_best_claim_entitles(
  team: Team,
  entry: Entry,
  drive: Tree,
  kept: [Entry],
  submitted: [Claim],
) {
  require drive.entries.has(entry), is_entitled(team, entry, drive, kept, submitted)
  claim every rival: Team {
    has_best_claim(rival, entry.path, submitted) == (rival == team)
  }
}

// No file goes to two teams under two names, in one split or in several.
pub proof fn hard_links_have_one_owner(
  team: Team,
  rival: Team,
  entry: Entry,
  alias: Entry,
  drive: Tree,
  kept: [Entry],
  submitted: [Claim],
) {
  require is_entitled(team, entry, drive, kept, submitted), rival != team
  require entry.shared_inode is not none, alias.shared_inode == entry.shared_inode
  claim if drive.entries.has(alias) { not is_entitled(rival, alias, drive, kept, submitted) }
  claim if kept.has(alias) { steps.owner_of(alias.path) != rival }

  prove is_contender(team, entry, drive, kept, submitted)
  prove not is_contender(rival, entry, drive, kept, submitted)
}

// Neither the order in which the claims arrived nor repeating one makes any difference.
pub proof fn arrival_order_is_ignored(
  team: Team,
  path: Str,
  submitted: [Claim],
  shuffled: [Claim],
) {
  require are_among(submitted, shuffled), are_among(shuffled, submitted)
  claim has_best_claim(team, path, submitted) == has_best_claim(team, path, shuffled)
}

spec fn are_among(submitted: [Claim], others: [Claim]) -> Bool {
  every one in submitted {
    any other in others {
      other.team == one.team and other.ask == one.ask and other.path == one.path
    }
  }
}
