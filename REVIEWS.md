# Reviews

## 2027-01-08, at 36fd162
Three bugs were found. None of them loses a file or gives one to the wrong team.

### What was tried
All of it ran through the built program.
- Some 35,000 generated drives, each split two to five times with and without `--late` and
  `--index`, against a model written for this review. They had hard links, links through other links
  and through outside folders, varied permissions, and changes between splits. About 14,000 runs
  were killed part way. No file was lost or misplaced, no link to a file cut, and no reader added.
- Awkward file and team names, 1,500 nested folders, 200,000 files and links handed round 40 teams
  by two runs at once, a report sent to a full disk or into index.txt, an append-only file, default
  ACLs, and runs without root's privileges.
- Not tried: another user ID, other mounts, power cuts, and real NFS or Samba servers.

### Bugs, worst first
Each begins with `mkdir drive claims teams`.

**1. A `refer` claim is dropped without a word if something has its reference's place.**

    mkdir drive/b; echo 1 > drive/b/x
    echo 'own b' > claims/ops.claims; echo 'refer b' > claims/web.claims
    divide apply drive claims teams
    mv teams/ops/owned/b teams/ops/owned/b-2026    # web's reference now leads to nothing
    mkdir drive/b; echo 2 > drive/b/new
    : > claims/ops.claims
    divide apply drive claims teams

- Right: exit 1, with `blocked   web/references/b is in the way, in the teams' folder`. NOTES.md
  says "A link there that leads to another path, or to nothing, is in the way", and README.md that
  all that a team asks to refer to is reached by its reference or reported as `partial`. The program
  does block if the new b is divided.
- Seen: only `unclaimed b/`, and exit 0, with `--late` too. teams/web/references/b/new can't be
  opened. If pay claims `own b`, a plain `apply` prints only `move      b/ to pay`, and exits 0.
- It's as silent about a file or a folder in a file's place, or a link to another path. With
  `refer a`, and teams/web/references/a leading to drive/b, web is left reading the wrong file.

**2. An ordinary user's split can report a full index and leave an empty one, with no warning.**
Give the drive's top the ACL `u::rwx,u:1001:rwx,g::rwx,m::rwx,o::---`. Everything is in the group of
the user who runs `divide`, here root's ID with no capabilities, as in test/unprivileged.py.

    mkdir drive/proj; touch drive/proj/a drive/proj/b
    chown 1001 drive/proj; chmod 770 drive/proj
    echo 'own proj/a' > claims/ops.claims; echo 'own proj/b' > claims/web.claims
    divide apply drive claims teams --index

- Right: the `index` line counts the index's lines after the first, as the ticket says, and a warning
  says how many names are left out, as README.md does.
- Seen: `index     2 listed in index.txt`, no warning, and exit 0, but index.txt has only its first
  line. `plan` says 2 as well. Only a second `apply --index` warns that 2 names are left out.

**3. Copying a large sparse file, such as a disk image, takes minutes.**

    truncate -s 100G drive/vm.img; echo x >> drive/vm.img
    echo 'copy vm.img' > claims/ops.claims
    divide apply drive claims teams

- Right: a moment, since the file holds two bytes, and nobody may work in the drive meanwhile.
- Seen: 84 s on a busy machine. One of 20 GB took 36 s, where `cp` took 0.004 s. The copy stays
  sparse.

### For the owner to decide
Each was seen, and could hurt a user. Most follow from what README.md or NOTES.md says.
1. **The index can be empty on an ordinary drive,** with a warning. That happens if the drive's top
   is 0755 and its folders are 2770, or if its folders' Samba ACLs differ from the top's. If
   TEAMS/TEAM is 0750, that team's files are left out, even those that everyone could see in the old
   drive. Those are the files that staff will look for. See the first open question in NOTES.md.
2. **The drive's owner may be unable to read the index.** If the drive is 0700 and one account's,
   root's split leaves an index that's 0600 and root's, with no warning.
3. **Closing the drive doesn't close the index.** After `chmod 750` on the drive's top and the owned
   folder, `apply --index` leaves an up-to-date index at 0644, and says nothing.
4. **The right to write isn't compared.** A file goes from a 0755 folder into a team's that's 0777,
   where anyone can remove or replace it.
5. **A finished split delivers the copies that it made before it was interrupted.** A file that was
   rewritten and made 0600 meanwhile was still copied with its old text, at 0644, with no warning.
6. **A new file with an old name isn't copied, and no line says so.** After f had moved and web had
   copied it, a new f and a link to it were saved in the drive. Web's `copy .` got only the link,
   which leads to its copy of the old f.
7. **Deleting an owned file that a claim names blocks every later split,** and so every update of
   the index, until that claim is removed.
8. **An ordinary user's split can shut out a folder's owner.** A team's part of another person's
   0770 folder belongs to whoever ran the split, so that person needs the group to reach their files.
9. **A claims file whose lines end in CR alone is one line.** If it begins with a comment, all its
   claims are ignored without a word, and another team's broader claim gets the files.
10. **A link from outside DRIVE and TEAMS is cut** if its file moves, with no line in the report.

## 2027-01-08, a second look, at f6a6692
Five more bugs were found. None of them loses a file or gives one to the wrong team. The code hasn't
changed since the review above, so its bugs and gaps are still open.

### What was tried
All of it ran through the built program.
- 52,000 generated drives, each split up to five times, with people renaming, deleting and linking
  things anywhere in TEAMS in between. Each split had to match its plan, keep every file and every
  link to one, and change nothing when repeated. Only bug 3 showed, and the 40,000 drives that
  couldn't have it all passed.
- 4,257 runs of one `apply --late --index`, with an error or a signal put into each file-system call
  in turn, or with a call refused throughout, as on NFS or an old kernel. Exits 1 and 2 changed
  nothing, and applying again finished every split. Bug 1 and gap 7 came from this.
- 50,000 divided folders, 50,000 claims, 50,000 names of one file, and 50 to 500 teams. Each took
  15 s or less, but for 500 teams that all refer to everything and all hand over, stopped at 70 s.
- Links into /proc and /dev, ways of spelling DRIVE and TEAMS, CLAIMS inside either, and work in the
  drive while a split is interrupted.
- Not tried: another user ID, other mounts, project quotas, power cuts, and real NFS or Samba.

### Bugs, worst first
Each begins with `mkdir drive claims teams`. "An ordinary user" is root's ID with no capabilities,
as in test/unprivileged.py. Root sets each case up.

**1. An ordinary user's split silently cuts a link that goes through someone's home folder.**
Someone reaches the drive as ~/shared, and has made a link by that path.

    mkdir drive/a home; echo 1 > drive/a/x
    ln -s $PWD/drive home/shared; chown 1001 home; chmod 700 home
    ln -s $PWD/home/shared/a/x drive/l
    echo 'own a' > claims/web.claims
    divide apply drive claims teams    # as an ordinary user

- Right: by rule 6, l still leads to x. Root's plan repoints it. A user who can't trace the link
  should at least be told so, as SPEC.md has the program show the links that a split would cut.
- Seen: `move      a/ to web`, `unclaimed l`, no warning, and exit 0. drive/l leads nowhere. That
  user's next split doesn't say so, and root's only says `broken    l already leads nowhere`.

**2. A repointed link can let everyone read a file that they couldn't reach.** The file is in a
folder that can be entered but not listed, so its name is what guards it.

    mkdir -p drive/pub drive/priv drive/drop/k7Qz; echo secret > drive/drop/k7Qz/pay
    ln -s ../drop/k7Qz drive/priv/latest; ln -s ../priv/latest/pay drive/pub/l
    chown -R 1001:50 drive/priv drive/drop; chmod 700 drive/priv; chmod 711 drive/drop
    echo 'own pub' > claims/web.claims
    divide apply drive claims teams

- Right: by rule 7, an ordinary user still can't read through l. Before the split they can neither
  do that nor list drop, so they'd have to guess the name.
- Seen: l is repointed to `../../../../drive/drop/k7Qz/pay`, past the closed folder, with exit 0. An
  ordinary user's `cat teams/web/owned/pub/l` prints `secret`.

**3. What one split reports as disputed, the next moves, with nothing changed.** It takes a symbolic
link that has hard links, as in a snapshot made by `cp -al`.

    mkdir drive/site drive/brand; echo 1 > drive/brand/logo
    ln -s ../brand/logo drive/site/logo; cp -al drive/site drive/snapshot
    echo 'own site' > claims/web.claims; printf 'own snapshot\nown brand\n' > claims/ops.claims
    divide apply drive claims teams
    divide apply drive claims teams

- Right: by rule 10, the second changes nothing. Either both links stay disputed, or the first split
  moves them.
- Seen: the first says that site/logo and snapshot/logo are each disputed `between ops, web (it has
  hard links)`. The second says `move      site/logo to web` and `move      snapshot/logo to ops`,
  and does so.

**4. An ordinary user's split can give a team's folder the wrong group, with no warning.** The user
isn't in group 50.

    mkdir drive/a; touch drive/a/x drive/a/y; chgrp 50 drive/a; chmod 2777 drive/a
    echo 'own a/x' > claims/web.claims
    divide apply drive claims teams    # as an ordinary user

- Right: it stops. NOTES.md says "A group that can't be kept stops the split before it begins."
- Seen: exit 0. teams/web/owned/a is still set-group-ID, but has the user's group. So a file that's
  saved there later gets that group, where in drive/a it gets 50. It's the same at 2755, and a copy
  of a 0644 file loses its group too.

**5. A DRIVE or TEAMS that ends in `/.` can be refused,** if the drive's parent isn't above TEAMS.

    mkdir old; mv drive old; touch old/drive/a; echo 'own a' > claims/web.claims
    divide plan old/drive/. claims teams

- Right: `move      a to web`, as for `old/drive`, which is the same folder.
- Seen: exit 2, with `"(an invalid path, such as one with a name that's empty, . or .., or contains
  a slash)": the path or the operation is invalid`. It's the same for `old/drive claims teams/.`.

### For the owner to decide
Each was seen, and could hurt a user.
1. **A repointed link stops following a `current` link.** site/logo led to ../brand/current/logo,
   and current to 2026. When brand moved whole, the link went straight to brand/2026/logo, so
   pointing current at 2027 no longer reaches the site. It's the same if current is outside DRIVE.
2. **A link that's made while a split is interrupted is cut when it's finished,** and is then
   reported as one that "already leads nowhere".
3. **Saving under a moved name while a split is interrupted stops it from finishing.** It exits 3
   with `"teams/ops/owned/a": it already exists; mend that`. That names the team's original and not
   the new drive/a, so it invites removing the wrong one. Links stay unmended meanwhile.
4. **A copy repeats a file for each of its hard links.** A backup folder of 100 MB with 30 snapshots
   became 3 GB, where `cp -a` made 100 MB. The plan doesn't say how much room the copies need.
5. **Anyone who can list the drive can hold up `apply`,** with `flock -s drive sleep …`. It waits
   without a word.
6. **A folder's notes are lost if it's merged** into one that its team has. The drive's folder had
   the attribute user.xdg.comment, and was removed. The team's didn't get it.
7. **If root can't set a new folder's owner, the split succeeds with no warning.** With that one
   call made to fail, a team's part of someone's 0750 folder was left as root's.
8. **A claims file can't be a link to one outside CLAIMS,** such as in a team's own folder. It exits
   2, with advice about package.stet and `Path.any_links` that a user can't follow.
9. **An immutable empty folder isn't found beforehand** if its team has that folder already. The
   plan passes, and the split stops part way with exit 3. README.md doesn't name this case.

## Fixed since
From the first review, bug 1 and gaps 3 and 9. From the second, bugs 1, 2 and 3. The rest are open.
