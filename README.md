# divide

`divide` splits a department's shared drive among the teams that succeed it. Each team writes down
which files and folders it wants to own, copy or refer to. The program settles those claims, moves
whole branches to their new owners, and repoints the symbolic links that the moves would cut. What
remains in the old drive is exactly what's disputed or unclaimed. It runs on Linux.

## Before you begin
Build the program with `stet build`, and put tmp/main on your PATH as `divide`. It works on three
folders:

- **DRIVE** is the old shared drive.
- **CLAIMS** holds a file of claims for each team, such as web.claims.
- **TEAMS** gets a folder for each team. It has to exist already, on the same mount as DRIVE, and
  neither may be inside the other.

Run the program as root, or as a user who may read and move everything. **Nobody should work in
DRIVE or TEAMS until the split has finished,** even if it's interrupted.

    divide plan  DRIVE CLAIMS TEAMS    # shows what would happen, and changes nothing
    divide apply DRIVE CLAIMS TEAMS    # shows it, and does it

With `--late`, both also settle claims on what an earlier split has moved. With `--index`,
`apply` also leaves a list of who has what.

## An example
In an empty folder, make a small drive and the claims of two teams, and look at the plan:

    mkdir -p drive/site drive/brand drive/budget drive/party claims teams
    touch drive/site/index.html drive/budget/2027.ods drive/party/quiz.odt
    echo logo > drive/brand/logo.svg
    ln -s ../brand/logo.svg drive/site/logo.svg
    printf 'own site\nown budget\ncopy brand\n' > claims/web.claims
    printf 'own brand\nown budget\nrefer site\n' > claims/design.claims
    divide plan drive claims teams

This prints:

    move      brand/ to design
    move      site/ to web
    refer     site/ for design
    repoint   site/logo.svg from ../brand/logo.svg to ../../../design/owned/brand/logo.svg
    copy      brand/ to web
    disputed  budget/ between design, web
    unclaimed party/

Both teams want the budget and neither wants the party, so those will stay. Nothing has changed yet.
To carry the plan out, apply it, which prints the same report:

    divide apply drive claims teams

The site is now in teams/web/owned/site, and its logo still works. When the teams have agreed about
the budget, change their claims and apply again.

A week later, the press team asks for the brand, and design agrees to give it up:

    printf 'own brand\ncopy site/index.html\n' > claims/press.claims
    printf 'release brand\nown budget\nrefer site\n' > claims/design.claims
    divide apply drive claims teams --late

This prints:

    hand      brand/ from design to press
    repoint   web/owned/site/logo.svg (in the teams' folder) from ../../../design/owned/brand/logo.svg to ../../../press/owned/brand/logo.svg
    copy      site/index.html to press
    disputed  budget/ between design, web
    unclaimed party/

Someone finds the logo gone from the old drive. Leave an index, and they can look for it themselves:

    divide apply drive claims teams --index > /dev/null
    grep logo teams/index.txt

The search prints each old path and its team, so the logo is now teams/press/owned/brand/logo.svg:

    brand/logo.svg	press
    site/logo.svg	web

## Claims
CLAIMS has a file TEAM.claims for each team, with a claim on each line. A line ends with LF, CR LF
or CR, and one that begins with `#` is a comment. A path starts from the top of the drive, which is
`.`, and covers all that's below it. Write an awkward name in quotes, as the report does, with
`\"`, `\\` and `\xNN` as escapes.

| Claim | The team gets | In |
|-|-|-|
| `own PATH` | the original, if its claim wins | TEAMS/TEAM/owned/PATH |
| `copy PATH` | a copy of its own | TEAMS/TEAM/copies/PATH |
| `refer PATH` | a link to wherever the original ends up | TEAMS/TEAM/references/PATH |
| `release PATH` | nothing, whatever its broader claims ask for | |

For each file, a team's most specific claim says what that team wants. So a narrow `copy`, `refer`
or `release` gives up part of the same team's broad `own`, and takes nothing from another team. Of
the teams that want to own a file, the most specific claim wins, and a tie is a dispute.

If a reference's place has a dead link, a link to another path, a file, or a folder where the
original is a file, that's in the way, and blocks the split. A folder in a folder's place is filled.

A new TEAMS/TEAM has permissions 0755 and no POSIX ACL, whatever the umask or the default ACL of
TEAMS. The folders inside it guard the files, with the permissions that they had in the drive.

## The report
Both commands print a line for each thing that happens or is left. Its first word says which.

| Line | Meaning |
|-|-|
| `move`, `copy`, `refer` | what a team gets |
| `hand` | a branch that goes whole from one team's owned folder to another's |
| `repoint` | a link that the split would cut, and how it's mended |
| `partial` | a link to a folder that's divided, which can only lead to one of the parts, or a reference to a moved branch that leaves out what's been saved in the old drive since |
| `broken` | a link in the drive that leads nowhere already, unless what's missing is outside the drive |
| `disputed`, `unclaimed` | what remains in the old drive |
| `index` | how many files and links the index will list, if it's new or would change |
| `late` | a claim on something that an earlier split gave to another team, in whole or in part |
| `blocked` | something to mend first, such as a mistyped path, a name that's taken, a link that can't safely be mended, or a team's folder that's more open than the drive's, a holder's or those above them |

A claim *misses* a file or link that's in another team's owned folder, and no longer in the drive,
if today's claims would have it win that, tie for it, or give a copy or a reference that its team
doesn't have. A reference only counts if it leads to that very file or link. A claim that misses
something gets a `late` line, which doesn't block. The program keeps no record of its moves, so
whatever is in an owned folder counts as moved, even if it was saved there since. With `--late`, the
`late` lines are those that a plain `plan` would give straight afterwards.

The exit code is 0 for success, even with disputes. It's 1 if the split is blocked, and there's no
way to override a block. It's 2 for any other failure before the split begins, and 3 if the split
began and couldn't finish. After that, or a kill or a power cut, apply again to finish it.

## Settling late claims
With `--late`, what's in the owned folders is judged by today's claims, as if it were still in the
drive. Without it, nothing that has moved is handed over or shared.

- A file, link or empty folder is handed over if one team alone wins it and its holder has given it
  up: the holder's most specific claim on it is `copy`, `refer` or `release`. A holder that says
  nothing keeps it. Branches go whole where they can, and emptied folders are removed.
- Copies and references need no consent, but a team gets none of what it holds and keeps.
- A reference to a moved branch becomes a folder of links if a handover divides that branch, or if
  it leaves out something that its team asks for.
- Folders of one path count as one, wherever they are. If a path is in several places and isn't a
  folder in all, nothing more is settled at or below it.
- A holder's folders, including TEAMS/HOLDER, guard its files as the drive's do. If a receiver's
  would let in anyone new, the split is blocked.

## Links that block a split
A folder *guards its names* if someone can enter it who can't list it, as at 0711. A link that gets
a new text, when it's repointed or copied, goes straight to its target, and so spells out the names
on the way. **If any folder down to that target guards its names, the split is blocked:**

    blocked   pub/l would give away a private file

Only names that the link's readers may not know count. They know those in the link's own path, and
those that lead to DRIVE and TEAMS from a folder above both. If its old text went straight to the
target, through no other link and with no `..` after a name, they know all but the way to DRIVE or
TEAMS. To go on, remove the link, point it straight at its target yourself, or change that folder.

An ordinary user can't see where a link leads if it goes through a folder that they may not enter,
such as someone's home. **If the split would move or hand over anything, each such link in DRIVE or
TEAMS blocks it,** even one that has nothing to do with the drive. Run the split as root, or remove
the link.

    blocked   l can't be followed by this user

## The index
TEAMS/index.txt describes the owned folders as the last `apply --index` left them, including what
earlier splits moved and what teams had saved there. Other splits don't update it.

- The first line is `# divide index`. Each file and link then has a line: its path from the top of
  the old drive, a tab, and its team, quoted as in the report. They go by path, and then by team.
- Empty folders, copies, references and what remains in the old drive aren't listed.
- An earlier index, which is a plain file with that first line, is replaced unless it's up to date.
  Anything else of that name blocks the split.
- A new index gets the group and the read permissions of the drive's top, so it's for the drive's
  staff. **Names in a folder that's closed to any of them are left out,** and a warning says how
  many, but for one case among the known limits.
- An index that lets in a reader whom a new one wouldn't is out of date, even if it was opened by
  hand. So after closing the drive, run `apply --index`. One that's only stricter is left alone.

## Known limits
You're most likely to meet these:

- **A repointed link stops following a `current` link.** If it led to brand/current/logo, and
  current to 2026, it now goes straight to brand/2026/logo, wherever current is pointed later.
- **Work during an interruption can leave a stale copy or a cut link.** The split is finished as it
  was planned, with no warning. So a copy has the text and the permissions that its file had before,
  and a link that was made meanwhile isn't repointed.
- **A copy repeats a file for each of its hard links,** so a folder of snapshots can grow many times
  over. The plan doesn't say how much room the copies need.
- **Only symbolic links in DRIVE and TEAMS are repointed.** A link from anywhere else, a link inside
  a document or a Windows shortcut is cut if its file moves, with no line in the report.

### Claims and paths
- Deleting an owned file that a claim names blocks every later split until that claim is removed,
  unless it's a `copy`, `refer` or `release` claim whose team still has a copy or a reference.
- A new file with an old name isn't copied to a team that has a copy of the old one, and no line
  says so. A copied link to it leads to the old copy.
- A claims file can't be a link to a file outside CLAIMS. That exits with 2, and with advice about
  package.stet that doesn't apply.
- A DRIVE or TEAMS that ends in `/.` can be refused as an invalid path. Leave that ending off.

### Permissions
- The right to write isn't compared, so a file can go into a team's folder where more people can
  remove or replace it.
- An ordinary user owns the folders that their split makes, which can shut out the original's owner.
- An ordinary user can't give a new folder or a copy a group that they aren't in. That stops the
  split before it begins, unless the group has the same rights as everyone else. Then the folder or
  the copy silently gets another group, as does whatever is later saved in a set-group-ID folder.
- If root can't set a new folder's owner, the folder stays root's, with no warning.
- A folder's notes, which are extended attributes such as user.xdg.comment, are lost if it's merged
  into one that its team already has.

### The index
- The index can be empty, with a warning, on an ordinary drive. That happens if the drive's top is
  0755 and its folders are 2770, or if their Samba ACLs differ from the top's. A TEAMS/TEAM of 0750
  can likewise leave out all of that team's files.
- An ordinary user's `index` line can count names that are then left out with no warning, if they're
  in a part of someone else's folder. The next `apply --index` gives the warning.
- The index belongs to whoever ran the split, so the owner of a 0700 drive can't read root's index.

### Splits that stop or wait
- An append-only entry, a file that's a mount point, and an immutable empty folder that its team
  already has aren't noticed beforehand. Each stops the split part way, with exit code 3, until it's
  cleared.
- Saving a file in the drive under a name that an interrupted split has moved stops that split from
  finishing. The error names the team's original, but it's the new file that has to be moved aside.
  Links stay unmended until then.
- Anyone who can list the drive can lock it, and `apply` then waits without a word.
- A copy of a sparse file stays sparse, but its holes are read, so a large disk image takes minutes.
- A million files take about ten seconds and 550 MB, plus any copying. With `--late` they take twice
  that or more, and a minute and 4 GB if each one is handed over and referred to by itself.
  `--index` adds about three seconds and 200 MB.

## What's proved
`stet prove` proves these for every drive and every set of claims. The proofs start from the claims
as they were read and the folders as they were scanned. They cover what's planned, and the order of
the work. What ends up on the disk, what's printed, and finishing an interrupted split are only
tested.

- **The most specific claim owns a file in the old drive.** Only each team's most specific claim on
  it counts. Of those that ask to own it, the most specific wins, unless hard links prevent it. A
  tie is a dispute between just the tied teams. Neither the order of the claims nor repeating one
  matters.
- **No file goes from the drive to two teams under two names.** If several teams keep one of its
  hard links, or have the best claim to one, its claimed names are disputed between them all.
  Telling which team keeps a name, and that a handover never parts a file's names, are only tested.
  So is the rule that each name of a symbolic link is judged alone.
- **A branch is only planned to move if all that's in it is that team's alone.** Every file or link
  that has an owner is planned to move to that owner. That branches are as large as they can be, and
  what becomes of empty and emptied folders, are only tested.
- **A handover is only planned with `--late`, and with the holder's consent.** The holder's own
  claims give up all that was found in the branch, and the receiver alone has the best claim to it.
  Finding each holder's files in the scan, and that no handover is missed, are only tested.
- **A split follows its plan.** It tries only the planned moves and handovers, and has tried them
  all if it succeeds.
- **Nothing that stays behind is overlooked.** Each file, link or empty folder with no owner is in a
  branch that's picked for a `disputed` or `unclaimed` line.
- **The comparison of permissions lets in nobody new.** The check on who can list a folder, or enter
  it, never passes a mode and POSIX ACL that let in someone new, whatever their groups. Root, the
  user who runs the split and the original folder's owner don't count as new. The same permissions
  always pass. It's only tested that both checks are made on the right folders, with their
  permissions read correctly, that failing one blocks the split, and that a stricter folder passes.
- **`plan` changes nothing.** It only reads files and takes a lock.
- **A split prepares first.** It takes no step until it has finished preparing and saved a journal.
  That preparing makes every copy, link and folder, and that the journal has every step, are only
  tested.
- **A new index is written and synced before it's put in place.** What it lists, which names it
  leaves out and who can read it are only tested.

## What's only tested
`stet test --scripts` runs the program on a simulated disk, and then on a real one. Many of the
tests generate drives, and compare the result with a slow model of the rules.

- **Files end up where the claims say.** Drives with symbolic links, hard links and varied
  permissions are split twice. Only disputed and unclaimed material may remain, the report has to
  list each file's fate, and `plan` has to show what `apply` does.
- **Links, copies and references still lead to their files,** even through other links. The `broken`
  and `partial` lines are compared with where the links lead. If a file, a folder or a stray link
  has a reference's place, the team still reaches what it asked for, or the split is blocked.
- **Nobody can read a file that they couldn't before,** even if permissions change between splits,
  or it was a folder above DRIVE that kept them out.
- **No repointed or copied link gives away a guarded name.** People who only know the names that
  they can list, or read in links, find no new file after a split or a handover.
- **The report says what a claim misses.** New files are saved in a drive between four splits. All
  that a team asks to refer to has to be reached by its reference, or be under one that's reported
  as `partial`. The `late` lines are compared with a model that tries each claim on each moved file.
  Repeating a split has to change nothing, and give no `late` line for what a claim got.
- **Late claims are settled by the rules above.** Drives are split, added to and then settled twice
  with `--late`. A model says where each file ends up, and which copies and references are due. No
  link to a file may be cut and no reader added, the `late` lines have to be the next plan's, and
  applying again has to change nothing.
- **The index lists just the owned files and links that all the drive's staff could find,** and
  `plan` counts them. It's left with no reader that a new one wouldn't have. After a kill, a power
  cut or a failing disk, it's the old index or the whole new one.
- **No file is lost after a kill, a power cut or a failing disk,** and applying again finishes the
  split or the handover. Two runs at once take turns, and a journal that others could have written
  isn't followed.
- **Modes and POSIX ACLs are kept.** Neither the umask nor TEAMS changes those of a team's folder or
  of what it gets. NFSv4 and Samba ACLs are copied and compared too, but the only tests are of a
  Samba ACL above DRIVE, on the index, and on a folder whose names it guards. Nothing has been tried
  on a real NFS or Samba server.
- **An ordinary user's split finishes, or stops before it changes anything,** apart from the known
  limits. An immutable file blocks it, and so does a link that the kernel won't follow for that
  user. On a real disk this runs with root's user ID and none of its privileges. Another user ID is
  only simulated.

## What's checked at run time
- No file is overwritten but an earlier index, and nothing outside DRIVE and TEAMS is changed.
- Each scan is laid out as a tree, with no path twice, as the proofs need.
- Nothing is put in a team's folder that more people can list, enter or reach than the drive's or
  the holder's.
