# Notes

## Rules that must always hold
A split includes its handovers, and counts as one split if it's interrupted and finished later.

1. No file is lost or overwritten, even if the split is cut short.
2. Every moved file has exactly one owning team: the one with the most specific claim to own it.
3. Equally specific ownership claims are left unsettled, whatever order they arrived in.
4. A branch never moves whole if something inside it belongs to another team or is in dispute.
5. What remains in the old drive is exactly the disputed and unclaimed material.
6. A link in DRIVE or TEAMS that led to a file before the split leads to that file after it.
7. A split lets nobody read what they couldn't before.
8. Who can reach a team's files never depends on the umask of whoever ran the split.
9. Looking at the plan changes nothing.
10. Applying again, with the claims and files untouched, changes nothing, and gives no `late` line
    for anything that the claim got. That goes for a repeated `apply --late` too.
11. No claim is ignored without a word. One that misses a moved file gets a `late` line.
12. Nothing leaves a team's owned folder unless that team's own claim gives it up, and then only for
    the one team that wins it.
13. After a successful `apply --late`, a claim only misses a file where the holder hasn't given it
    up, teams tie, hard links prevent it, or its path is in several places.
14. The index is never seen half written. After a successful `apply --index`, each of its lines
    after the first names something that its team has.

## Other rules
- A team may copy or refer to something that's disputed or unclaimed. Neither claim competes for
  ownership, and the original stays in the old drive.
- If a team claims one path twice, the order of strength is `own`, `copy`, `refer`, `release`.
- A claim on a path that's neither in the drive nor already handed out blocks the split, since a
  broader claim would otherwise get what it meant. Claims don't follow links.
- A `refer` claim on something that has gone from the drive and the owned folders gets a warning and
  doesn't block, if its team still has something for that path, such as a dead reference or a copy.
- A file among the claims that isn't named TEAM.claims is refused, unless it's hidden.
- A claim whose path has left the drive, and whose team has nothing for that path, gets one `late`
  line, which names the first team that has it, unless it asks for a reference and one already
  leads there. Any other gets a "part of" line for each team that has something it misses. They go
  in the order of the claims, and then by that team's name. A `release` is never late.
- Without `--late`, what a claim misses is judged as the split begins, so a reference that this
  split makes or repoints only counts from the next.
- Files, links and empty folders are material. A folder that the split empties is removed, even if
  it's unclaimed or disputed, but the top of the drive stays.
- If a file's hard links are disputed, a name of it that nobody claims remains as unclaimed. Each
  name of a symbolic link is judged by itself, in handovers too.
- Owners and groups aren't changed to suit a team. Copies, and each part of a divided folder, get
  the original's permissions, group and ACLs, and its owner if root runs the split. README.md's
  known limits say when a group or an owner isn't kept. Copied files lose their set-ID bits. A user
  other than root can always list and enter the folders that their split makes.
- Folders that are already in TEAMS keep their permissions, since tightening one would shut people
  out of what the team already has. One that's too open blocks the split until it's mended by hand,
  if something would be put in or below it.
- Permissions are compared as if anyone could be in any group, and NFSv4 and Samba ACLs have to be
  the same on both folders. So a harmless change, such as a new owner, can block later splits.
- Folders above DRIVE aren't mirrored. If one keeps anyone out, the split is blocked unless TEAMS,
  a folder above TEAMS or the drive's top is at least as strict. If the user can't list one of the
  folders above, its mode is read but not its ACLs.
- A team's copies are its own to change, so whatever has a copied file's place counts as that copy,
  and meets the claim.
- A reference that's already there isn't made again. Neither it nor a copy is removed with its
  claim, and a reference to a branch goes on leading to all of it.
- Without `--late`, a reference that leads to a moved branch, or to a moved file, stays as it is.
  Nothing is made below it, and it doesn't block. If its team asks to refer to material in the
  drive, at or below its path, that won't end up where it leads, one `partial` line says so.
- A pipe, a socket or a device can be moved, but a claim to copy one gets a reference.
- A reference to a branch is one link if the branch stays together, and otherwise a folder of links.
- A repointed link stays absolute or relative. A copied link leads to its team's copy if that team
  copies the target too.
- The folders down to a link's target are checked for guarded names both where the target is and
  where it will be. One counts as guarding its names if this user can't list it, or if it has an
  NFSv4 or Samba ACL that isn't the same as the drive's top has. The names of teams, and of their
  owned and copies folders, count as known to the readers of a link that already goes straight.
- The drive's own path isn't promised to stay secret. A repointed or copied link that would tell a
  guarded name in it blocks the split, but a move or a reference doesn't.
- A link to a divided folder leads to the owner's part, or else to the part that remains, or else
  to the part of the first team by name.
- A link that's broken inside the drive keeps its text, unless it leads to another link, which it
  then follows. One to something that's missing elsewhere, even in TEAMS, keeps its address, and
  isn't reported as broken. But a link in TEAMS to something that's missing there keeps its text.
- A link that the user can't follow also blocks a split that only merges an empty folder into one
  that its team has. One through /proc/self, such as to /dev/stdout, isn't traced and doesn't block.
- A folder that can't be read, in DRIVE or TEAMS, stops the split before it begins.
- An entry that has to be moved, removed or repointed in a sticky folder blocks the split, if the
  user owns neither and lacks root's privilege (CAP_FOWNER).
- An immutable file blocks the split if it has to move by itself, and not with its folder.
- An interrupted split is finished as it was planned, by the same user, before the claims are read
  again. Until then its journal is in TEAMS/.divide, and `plan` is refused. It isn't finished while
  a team's folder is more open than the drive's, or easier to reach, or while one of its links would
  tell a guarded name. Something that has left the drive meanwhile, and that its team doesn't have,
  gets a warning, and the rest is finished.
- Not even root may finish a split that another user began, since that user could write a journal
  that has root move anything. Root mends the cause, and the user applies again.
- A TEAMS/.divide that's open to anyone else is refused, and left as it is, unless the disk gives
  every file the same mode.

With `--late`:
- A holder's folder goes whole if that folder and all that the holder has in it go to one team,
  whatever other places have at its path. It doesn't if the receiver has the folder already, or gets
  it from the drive or an earlier holder, or if the holder gets something in it now.
- If one team gets all of a folder from several places, the drive's goes whole, or else the first
  holder's by name. The others are merged into it, with a `hand` line for each thing in them.
- A folder that a handover empties stays if its holder wins the drive's folder of that path.
- An empty folder that's handed to a team that has that folder is just removed, with no line.
- A name of a file with hard links is only handed over if the receiver is then the only team that
  has a name of it, or the best claim to one in the drive. Those in the drive then move too.
- A link to a holder's folder only changes, or is `partial`, if something leaves that folder. The
  holder counts as its owner until it gives the folder up or has nothing left in it.
- A reference to the drive's folder becomes a folder of links too, if it leaves out something moved
  that its team asks for.
- Where a path is in several places and isn't a folder in all, the drive's is treated as without
  `--late`. A reference goes on leading to the one that it did, and is `partial` if that leaves out
  the drive's.
- If TEAMS/HOLDER keeps anyone out, nothing of the holder's is handed over or shared unless TEAMS,
  TEAMS/RECEIVER, or the owned, copies or references folder that gets it, is at least as strict.
- If a branch that a handover joins has gone while the split was interrupted, the split stops with
  exit 3 until that folder is made by hand in the receiver's.
- A blocked split's `late` lines are those that would be left if it went ahead.

With `--index`:
- Only the index's owner may write it, and that owner counts as one of its readers. A new index gets
  the ACLs of the drive's top.
- An index whose Samba ACL isn't the same as the drive's top has is taken to let in another reader,
  unless its mode shuts everyone else out, or the top is open to all. On NFSv4 only its mode counts.
- A name is only listed if all the index's readers can enter TEAMS/TEAM, list each folder from
  TEAMS/TEAM/owned down to the name's own, and enter those above that one. A strict TEAMS doesn't
  count as a guard, since it may be opened while the index stays. The `index` line doesn't count
  what's left out.
- Pipes, sockets and devices are listed as files, and so is each name of a file with hard links.
- A link named index.txt is in the way, wherever it leads. So is a file that's empty, that the
  user can't read, or whose first line ends with CR LF. That line needn't end with a newline.
- An index that has to change blocks the split if it's immutable, or another user's in a sticky
  TEAMS.
- A plain `apply` leaves the index too, if it finishes an interrupted `apply --index`.
- The index is put in place last, from a new scan, so after an interruption it shows the folders as
  they are by then. Something that has taken its name meanwhile stops the split with exit 3.
