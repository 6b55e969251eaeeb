// Who has one right over a folder, such as the right to enter it.

// The mode and the POSIX ACL together. Each user or group that's named is granted or refused.
pub data Audience { owner: Int, users: Map<Int, Bool>, groups: Map<Int, Bool>, others: Bool }

// This is Linux's rule, except that an owner always counts, being free to change the mode.
pub spec fn Audience.admits(self, user: Int, memberships: Set<Int>) -> Bool {
  if user == @owner { return true }
  if @users.get(user) is some(is_granted) { return is_granted }
  if any group in memberships { @groups.get(group) == true } { return true }
  @others and every group in memberships { not @groups.has(group) }
}

// Whether `wider` admits everyone that this does, apart from those who are `exempt`. Nobody's
// groups are looked up, so it has to hold whichever they're in.
pub fn Audience.is_within(self, wider: Audience, exempt: [Int]) -> Bool {
  claim every user: Int {
    every memberships: Set<Int> {
      if result and not exempt.has(user) and @admits(user, memberships) {
        wider.admits(user, memberships)
      }
    }
  }

  // A folder that's mirrored exactly is never refused.
  claim if self == wider { result }

  named = [@owner] + @users.keys() + wider.users.keys()
  named.all(user => exempt.has(user) or not @may_admit(user) or wider.must_admit(user))
    and @are_groups_within(wider)
}

pub fn Audience.admits_everyone(self) -> Bool {
  claim every user: Int {
    every memberships: Set<Int> {
      if result { @admits(user, memberships) }
    }
  }

  @admits_every_group() and @users.all((_, is_granted) => is_granted)
}

fn Audience.may_admit(self, user: Int) -> Bool {
  user == @owner or (@users.get(user) else (@others or @groups.any((_, is_granted) => is_granted)))
}

fn Audience.must_admit(self, user: Int) -> Bool {
  user == @owner or (@users.get(user) else @admits_every_group())
}

fn Audience.admits_every_group(self) -> Bool {
  @others and @groups.all((_, is_granted) => is_granted)
}

// This covers the users that neither names.
fn Audience.are_groups_within(self, wider: Audience) -> Bool {
  if wider.admits_every_group() { return true }
  if @groups.any((group, is_granted) => is_granted and wider.groups.get(group) != true) {
    return false
  }

  not @others
    or (wider.others and wider.groups.all((group, is_granted) => is_granted or @groups.has(group)))
}
