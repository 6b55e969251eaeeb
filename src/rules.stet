// Decides who gets one file or folder, from the claims that cover it.
import ./claims { Ask, Team }

// A claim on the path itself or on a folder above it. A deeper one is more specific.
pub data Bid { team: Team, ask: Ask, depth: Size }

pub type Verdict = unclaimed | owned(Team) | disputed(Set<Team>)

// Whether the bid is its team's last word on the path. A team takes back part of a broad claim by
// making a narrower one.
spec fn stands(bid: Bid, bids: [Bid]) -> Bool {
  every other in bids {
    if other.team == bid.team {
      other.depth < bid.depth
        or (other.depth == bid.depth and other.ask.strength <= bid.ask.strength)
    }
  }
}

pub spec fn seeks_to_own(bid: Bid, bids: [Bid]) -> Bool { bid.ask == :to_own and stands(bid, bids) }

// Whether the team seeks to own the path, and nobody does so more specifically.
pub spec fn contends(team: Team, bids: [Bid]) -> Bool {
  any bid in bids {
    bid.team == team and seeks_to_own(bid, bids) and every other in bids {
      if seeks_to_own(other, bids) { other.depth <= bid.depth }
    }
  }
}

// Whether the team has a last word on the path, and it's anything but a claim to own it.
pub spec fn yields(team: Team, bids: [Bid]) -> Bool {
  has_spoken = any bid in bids { bid.team == team }
  has_spoken and every bid in bids { not (bid.team == team and seeks_to_own(bid, bids)) }
}

// Returns the bids that ask for this, and that their own teams haven't overridden.
pub fn standing(bids: [Bid], ask: Ask) -> List<Bid> {
  claim every bid in result { bids.has(bid) and bid.ask == ask and stands(bid, bids) }
  claim every bid in bids {
    if bid.ask == ask and stands(bid, bids) { result.has(bid) }
  }

  bids.filter(bid => bid.ask == ask and not bids.any(other => overrides(other, bid)))
}

fn overrides(other: Bid, bid: Bid) -> Bool {
  other.team == bid.team and (other.depth, other.ask.strength) > (bid.depth, bid.ask.strength)
}

pub fn decide(bids: [Bid]) -> Verdict {
  claim every team: Team { result.involves(team) == contends(team, bids) }
  claim if result is :disputed(teams) { teams.size >= 2 }

  rivals = standing(bids, :to_own)
  deepest = rivals.max_by(bid => bid.depth) else return :unclaimed
  tied = rivals.filter(bid => bid.depth == deepest.depth)

  prove every bid in tied { contends(bid.team, bids) }
  Verdict.among(Set.of(tied.map(bid => bid.team)))
}

// Returns the bids that win the path, tie for it, or get a copy of it or a reference to it.
pub fn successful(bids: [Bid]) -> List<Bid> {
  claim every bid: Bid {
    result.has(bid)
      == (bids.has(bid)
        and stands(bid, bids)
        and bid.ask != :to_release
        and (bid.ask != :to_own or contends(bid.team, bids)))
  }

  contenders = decide(bids).teams()
  standing(bids, :to_own).filter(bid => contenders.has(bid.team))
    + standing(bids, :to_copy)
    + standing(bids, :to_refer)
}

pub fn yielders(bids: [Bid]) -> Set<Team> {
  claim every team: Team { result.has(team) == yields(team, bids) }

  seekers = Set.of(standing(bids, :to_own).map(bid => bid.team))
  Set.of(bids.map(bid => bid.team)).difference(seekers)
}

// Returns the verdict when these teams have an equal right to something.
pub fn Verdict.among(take teams: Set<Team>) -> Verdict {
  claim every team: Team { result.involves(team) == (old teams).has(team) }
  claim if result is :disputed(rivals) { rivals.size >= 2 }

  match teams.keys() {
    [] => :unclaimed
    [only] => :owned(only)
    else => :disputed(teams)
  }
}

pub fn Verdict.teams(self) -> Set<Team> {
  match self {
    :unclaimed => Set()
    :owned(owner) => Set.of([owner])
    :disputed(teams) => teams
  }
}

// It takes two to have a dispute.
pub spec fn Verdict.is_proper(self) -> Bool {
  if self is :disputed(teams) { teams.size >= 2 } else { true }
}

pub spec fn Verdict.involves(self, team: Team) -> Bool {
  match self {
    :unclaimed => false
    :owned(owner) => owner == team
    :disputed(teams) => teams.has(team)
  }
}

// Neither the order of the claims nor repeating one makes any difference.
pub proof fn order_is_ignored(bids: [Bid], shuffled: [Bid]) {
  require every bid in bids { shuffled.has(bid) }, every bid in shuffled { bids.has(bid) }
  claim decide(bids) == decide(shuffled)

  prove every bid: Bid { stands(bid, bids) == stands(bid, shuffled) }
  prove every team: Team { contends(team, bids) == contends(team, shuffled) }

  same_teams_same_verdict(decide(bids), decide(shuffled))
}

pub proof fn same_teams_same_verdict(one: Verdict, other: Verdict) {
  require every team: Team { one.involves(team) == other.involves(team) }
  require if one is :disputed(teams) { teams.size >= 2 }
  require if other is :disputed(teams) { teams.size >= 2 }
  claim one == other

  if one is :owned(team) { prove other.involves(team) }
  if other is :owned(team) { prove one.involves(team) }
}

// A team that asks to own something, and says nothing narrower, only loses it to a deeper claim.
pub proof fn tie_is_never_lost(bids: [Bid], mine: Bid) {
  require bids.has(mine), mine.ask == :to_own
  require every bid in bids {
    if bid.team == mine.team { bid.depth <= mine.depth }
  }

  claim if decide(bids) is :owned(winner) and winner != mine.team {
    any bid in bids {
      bid.team == winner and bid.ask == :to_own and bid.depth > mine.depth
    }
  }
}
