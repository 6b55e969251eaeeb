# divide

Splits one department's shared drive among its successor teams, from their competing claims. It
moves what it can settle, whole branches at a time, and repoints the links that this would cut.
What remains in the old drive is exactly the disputed and unclaimed material. It runs on Linux.

Build it with `stet build`, and put tmp/main on your PATH as `divide`.

    divide plan  DRIVE CLAIMS TEAMS    # shows what would happen
    divide apply DRIVE CLAIMS TEAMS    # shows it, and does it

## An example

    mkdir -p drive/site drive/brand drive/budget drive/party claims teams
    touch drive/site/index.html drive/budget/2027.ods drive/party/quiz.odt
    echo logo > drive/brand/logo.svg
    ln -s ../brand/logo.svg drive/site/logo.svg
    printf 'own site\nown budget\ncopy brand\n' > claims/web.claims
    printf 'own brand\nown budget\nrefer site\n' > claims/design.claims
    divide apply drive claims teams

This prints:

    move      brand/ to design
    move      site/ to web
    refer     site/ for design
    repoint   site/logo.svg from ../brand/logo.svg to ../../../design/owned/brand/logo.svg
    copy      brand/ to web
    disputed  budget/ between design, web
    unclaimed party/

When the teams have agreed about the budget, change their claims and apply again.

## Claims
CLAIMS has a file TEAM.claims for each team, with a claim on each line. A line that begins with `#`
is a comment. A path starts from the top of the drive, which is `.`, and covers all that's below it.
Write an awkward name in quotes, as the report does, with `\"`, `\\` and `\xNN` as escapes.

| Claim | The team gets | In |
|-|-|-|
| `own PATH` | the original, if its claim wins | TEAMS/TEAM/owned/PATH |
| `copy PATH` | a copy of its own | TEAMS/TEAM/copies/PATH |
| `refer PATH` | a link to wherever the original ends up | TEAMS/TEAM/references/PATH |

For each file, a team's most specific claim says what that team wants. Of the teams that want to
own it, the most specific claim wins, and a tie is a dispute.

## The report

| Line | Meaning |
|-|-|
| `move`, `copy`, `refer` | what a team gets |
| `repoint` | a link that the split would cut, and how it's mended |
| `partial` | a link to a folder that's divided, which can only lead to one of the parts |
| `broken` | a link that leads nowhere already |
| `disputed`, `unclaimed` | what remains in the old drive |
| `late` | a claim on something that an earlier split gave to another team |
| `blocked` | something to mend first, such as a mistyped path or a name that's taken |

The exit code is 0 for success, even with disputes, and 1 if the split is blocked. It's 2 for any
other failure before the split begins, and 3 if it began and couldn't finish. After that, or a kill
or a power cut, apply again to finish it.

TEAMS has to exist, on the same mount as DRIVE and outside it. Run the program as root, or as a user
who may move everything, while nobody is working in the drive. Links that are outside DRIVE and
TEAMS aren't found or repointed. A million files take about ten seconds and 550 MB, plus any copying.

## What's proved
- Given the claims that cover a file, it goes to a team exactly when that team alone has the most
  specific claim to own it. A tie is a dispute between just the tied teams, and neither the order of
  the claims nor repeating one matters. Finding those claims, and the check on hard links that
  follows, are only tested.
- Given each file's verdict, a branch is chosen to move only if everything in it has the same owner.
  No file is in two such branches, and every owned file is in one unless the planner holds it in
  place. That it only does so to the drive's top and to folders that it merges is only tested, as
  are scanning the drive and turning the branches into renames.
- `plan` does nothing to files but read them and take a lock.
- A new split takes no step until its copies, links and folders are made and its journal is saved.

## What's only tested
- That the right things end up on the disk, that only disputed and unclaimed material remains, and
  that links still lead to their files. Generated drives are split twice and compared with a model.
- That no file is lost after a kill, a power cut or a failing disk, that applying again finishes
  the split, and that two runs at once take turns.
- That permissions and POSIX ACLs are kept. NFSv4 and Samba ACLs are copied too, but that, and
  running as a user other than root on a real disk, aren't tested.

That nothing is overwritten, and that nothing outside DRIVE and TEAMS is changed, is checked at run
time.
