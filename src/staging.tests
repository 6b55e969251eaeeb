// Checks the permissions of what the real main makes, under each umask.
import file_details
import io
import server/scenarios { main_host }
import ./helpers { apply, make, metadata, with_drive }

fn set_umask(mask: Int) {
  main_host().edit_disk(disk => { disk.default_umask = mask })
}

test "everyone can enter a new team's folder, and only its owner can change it" with scenarios {
  with_drive(["b/x"], ["ops: own b"], () => {
    set_umask(each(0o027, 0o000))
    _ = apply()
    expect metadata("teams/ops").mode == 0o755
  })
}

test "a team's folder that's already there keeps its permissions" with scenarios {
  with_drive(["b/x"], ["ops: own b"], () => {
    make("teams", ["ops/"])
    file_details.chmod("teams/ops", 0o2770)
    _ = apply()
    expect metadata("teams/ops").mode == 0o2770
  })
}

type Umask = Int where 0 <= it <= 0o777

// Returns the mode, owner and group of everything that a split leaves in the teams' folder.
fn permissions_after_split(mask: Umask, teams_mode: Int) -> List<Text> {
  var found = List<Text>()
  submitted: List<Str> = ["ops: own b", "ops: own c/f", "pay: copy .", "web: refer ."]
  with_drive(["b/x", "c/f", "c/g", "c/link -> f"], submitted, () => {
    main_host().edit_disk(disk => { disk.ignores_modes = true })
    file_details.chmod("teams", teams_mode)
    set_umask(mask)
    _ = apply()
    teams = io.Folder.open_to_read("teams")
    for entry in teams.walk("", _ => true) {
      made = file_details.metadata_in(teams, entry.name) else panic("it was listed")
      if made.kind is not :link {
        found.push("{entry.name} {made.mode.to_radix(8, 4)} {made.user} {made.group}")
      }
    }
  })

  found
}

test "nothing that a split makes depends on the umask" (mask: Umask, hands_down_group: Bool)
    with scenarios {
  teams_mode = if hands_down_group { 0o2775 } else { 0o755 }
  expect permissions_after_split(mask, teams_mode) == permissions_after_split(0o022, 0o755)
}
