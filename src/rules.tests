fn bid(team: Str, word: Str, depth: Size) -> Bid {
  ask = Ask.all.first_where(each => each.word == word) else panic("not a kind of claim")
  Bid { team, ask, depth }
}

test "the more specific claim to own wins" {
  expect decide([bid("web", "own", 1), bid("pay", "own", 2)]) == :owned("pay")
  expect decide([bid("web", "own", 1), bid("ops", "own", 1), bid("pay", "own", 2)]) == :owned("pay")
}

test "a tie is a dispute between just the tied teams, in any order" {
  var bids = [bid("web", "own", 2), bid("ops", "own", 0), bid("pay", "own", 2)]
  bids.swap(each(0..3), each(0..3))
  expect decide(bids) == :disputed(Set.of(["pay", "web"]))
}

test "a team doesn't dispute with itself" {
  expect decide([bid("web", "own", 1), bid("web", "own", 1), bid("web", "copy", 1)])
    == :owned("web")
}

test "a claim to copy, refer or release takes nothing from another team" {
  word = each("copy", "refer", "release")
  expect decide([bid("web", "own", 1), bid("pay", word, 2)]) == :owned("web")
  expect decide([bid("pay", word, 2)]) == :unclaimed
}

test "a team gives part of its claim up by making a narrower one" {
  word = each("copy", "refer", "release")
  expect decide([bid("web", "own", 1), bid("web", word, 2)]) == :unclaimed
  expect decide([bid("web", "own", 1), bid("web", word, 2), bid("ops", "own", 0)]) == :owned("ops")
}

test "on one path, a release is the weakest claim" {
  stronger = bid("web", each("own", "copy", "refer"), 1)
  expect successful([bid("web", "release", 1), stronger]) == [stronger]
}
