// Who should get what, stated for the proofs in terms of claims and paths alone. None of it runs.
import ./claims { Claim, Team }
import ./names { covers }

// Whether this is a claim to own the path, and its team has made no narrower claim on it.
pub spec fn asks_to_own(asked: Claim, path: Str, submitted: [Claim]) -> Bool {
  asked.ask == :to_own and covers(asked.path, path) and every other in submitted {
    if other.team == asked.team and covers(other.path, path) { covers(other.path, asked.path) }
  }
}

// Whether the team asks to own the path, and nobody does so by a narrower claim.
pub spec fn has_best_claim(team: Team, path: Str, submitted: [Claim]) -> Bool {
  opaque
  any asked in submitted {
    asked.team == team and asks_to_own(asked, path, submitted) and every other in submitted {
      if asks_to_own(other, path, submitted) { covers(other.path, asked.path) }
    }
  }
}
