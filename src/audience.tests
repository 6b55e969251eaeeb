fn plain(owner: Int, group: Int, is_group_granted: Bool, others: Bool) -> Audience {
  Audience { owner, users: Map(), groups: Map.of_pairs([(group, is_group_granted)]), others }
}

test "a folder is within one that's as open, or more so" {
  modes = [plain(1, 1, false, false), plain(1, 1, true, false), plain(1, 1, true, true)]
  (one, other) = (each(0..3), each(0..3))
  expect modes[one].is_within(modes[other], []) == (one <= other)
}

test "another owner or group only matters if someone is kept out" {
  (owner, group) = each((2, 1), (1, 2))
  expect not plain(owner, group, true, false).is_within(plain(1, 1, true, false), [])
  expect plain(owner, group, true, false).is_within(plain(1, 1, true, true), [])
}

test "an exempt user may own the folder" {
  expect plain(2, 1, true, false).is_within(plain(1, 1, true, false), [2])
}

test "a user or a group that's refused by name has to stay refused" {
  open = plain(1, 1, true, true)
  barring = each(Audience { ..open, users: Map.of_pairs([(7, false)]) }, plain(1, 7, false, true))
  expect barring.is_within(open, []) and not open.is_within(barring, [])
  expect not plain(1, 8, false, true).is_within(barring, [])
}
