# Reviews

## 2027-01-08, at 36fd162
Three bugs were found. None of them loses a file or gives one to the wrong team.

### What was tried
All of it ran through the built program.
- Some 35,000 generated drives, each split two to five times with and without `--late` and
  `--index`, against a model written for this review. They had hard links, links through other links
  and through outside folders, varied permissions, and changes between splits. About 14,000 runs
  were killed part way. No file was lost or misplaced, no link to a file cut, and no reader added.
- Awkward file and team names, 1,500 nested folders, 200,000 files and links handed round 40 teams
  by two runs at once, a report sent to a full disk or into index.txt, an append-only file, default
  ACLs, and runs without root's privileges.
- Not tried: another user ID, other mounts, power cuts, and real NFS or Samba servers.

### Bugs, worst first
Each begins with `mkdir drive claims teams`.

**1. A `refer` claim is dropped without a word if something has its reference's place.**

    mkdir drive/b; echo 1 > drive/b/x
    echo 'own b' > claims/ops.claims; echo 'refer b' > claims/web.claims
    divide apply drive claims teams
    mv teams/ops/owned/b teams/ops/owned/b-2026    # web's reference now leads to nothing
    mkdir drive/b; echo 2 > drive/b/new
    : > claims/ops.claims
    divide apply drive claims teams

- Right: exit 1, with `blocked   web/references/b is in the way, in the teams' folder`. NOTES.md
  says "A link there that leads to another path, or to nothing, is in the way", and README.md that
  all that a team asks to refer to is reached by its reference or reported as `partial`. The program
  does block if the new b is divided.
- Seen: only `unclaimed b/`, and exit 0, with `--late` too. teams/web/references/b/new can't be
  opened. If pay claims `own b`, a plain `apply` prints only `move      b/ to pay`, and exits 0.
- It's as silent about a file or a folder in a file's place, or a link to another path. With
  `refer a`, and teams/web/references/a leading to drive/b, web is left reading the wrong file.

**2. An ordinary user's split can report a full index and leave an empty one, with no warning.**
Give the drive's top the ACL `u::rwx,u:1001:rwx,g::rwx,m::rwx,o::---`. Everything is in the group of
the user who runs `divide`, here root's ID with no capabilities, as in test/unprivileged.py.

    mkdir drive/proj; touch drive/proj/a drive/proj/b
    chown 1001 drive/proj; chmod 770 drive/proj
    echo 'own proj/a' > claims/ops.claims; echo 'own proj/b' > claims/web.claims
    divide apply drive claims teams --index

- Right: the `index` line counts the index's lines after the first, as the ticket says, and a warning
  says how many names are left out, as README.md does.
- Seen: `index     2 listed in index.txt`, no warning, and exit 0, but index.txt has only its first
  line. `plan` says 2 as well. Only a second `apply --index` warns that 2 names are left out.

**3. Copying a large sparse file, such as a disk image, takes minutes.**

    truncate -s 100G drive/vm.img; echo x >> drive/vm.img
    echo 'copy vm.img' > claims/ops.claims
    divide apply drive claims teams

- Right: a moment, since the file holds two bytes, and nobody may work in the drive meanwhile.
- Seen: 84 s on a busy machine. One of 20 GB took 36 s, where `cp` took 0.004 s. The copy stays
  sparse.

### For the owner to decide
Each was seen, and could hurt a user. Most follow from what README.md or NOTES.md says.
1. **The index can be empty on an ordinary drive,** with a warning. That happens if the drive's top
   is 0755 and its folders are 2770, or if its folders' Samba ACLs differ from the top's. If
   TEAMS/TEAM is 0750, that team's files are left out, even those that everyone could see in the old
   drive. Those are the files that staff will look for. See the first open question in NOTES.md.
2. **The drive's owner may be unable to read the index.** If the drive is 0700 and one account's,
   root's split leaves an index that's 0600 and root's, with no warning.
3. **Closing the drive doesn't close the index.** After `chmod 750` on the drive's top and the owned
   folder, `apply --index` leaves an up-to-date index at 0644, and says nothing.
4. **The right to write isn't compared.** A file goes from a 0755 folder into a team's that's 0777,
   where anyone can remove or replace it.
5. **A finished split delivers the copies that it made before it was interrupted.** A file that was
   rewritten and made 0600 meanwhile was still copied with its old text, at 0644, with no warning.
6. **A new file with an old name isn't copied, and no line says so.** After f had moved and web had
   copied it, a new f and a link to it were saved in the drive. Web's `copy .` got only the link,
   which leads to its copy of the old f.
7. **Deleting an owned file that a claim names blocks every later split,** and so every update of
   the index, until that claim is removed.
8. **An ordinary user's split can shut out a folder's owner.** A team's part of another person's
   0770 folder belongs to whoever ran the split, so that person needs the group to reach their files.
9. **A claims file whose lines end in CR alone is one line.** If it begins with a comment, all its
   claims are ignored without a word, and another team's broader claim gets the files.
10. **A link from outside DRIVE and TEAMS is cut** if its file moves, with no line in the report.
