// Checks the permissions of what the real main makes, under each umask.
import file_details
import server/scenarios { main_host }
import ./helpers { apply, make, metadata, with_drive }

fn set_umask(mask: Int) {
  main_host().edit_disk(disk => { disk.default_umask = mask })
}

test "everyone can enter a new team's folder, and only its owner can change it" with scenarios {
  with_drive(["b/x"], ["ops: own b"], () => {
    set_umask(each(0o027, 0o000))
    _ = apply()
    expect metadata("teams/ops").mode == 0o755
  })
}

test "a team's folder that's already there keeps its permissions" with scenarios {
  with_drive(["b/x"], ["ops: own b"], () => {
    make("teams", ["ops/"])
    file_details.chmod("teams/ops", 0o2770)
    _ = apply()
    expect metadata("teams/ops").mode == 0o2770
  })
}
