# Notes

## Open questions
- **May a team copy or refer to something that's disputed or unclaimed?** Today it may. Neither
  claim competes for ownership, and the original stays in the old drive.
- **Does a narrow `copy` or `refer` beat a broad `own`?** Today only within one team's claims, where
  it gives that part up. It never takes anything from another team.
- **What are links?** Today they're symbolic links. Hard links are names of one file, which can't
  have two owners. Links inside documents, and Windows shortcuts, aren't read.
- **Could the teams' folders be on another file system?** Today that's refused, since a branch
  could then not move whole, with its owners, permissions and hard links.

## Rules that must always hold
1. No file is lost or overwritten, even if the split is cut short.
2. Every moved file has exactly one owning team: the one with the most specific claim to own it.
3. Equally specific ownership claims are left unsettled, whatever order they arrived in.
4. A branch never moves whole if something inside it belongs to another team or is in dispute.
5. What remains in the old drive is exactly the disputed and unclaimed material.
6. A link that led to a file before the split leads to that file after it.
7. Looking at the plan changes nothing, and the split lets nobody read what they couldn't before.
