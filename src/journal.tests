// Leaves a journal that the program didn't write, for the real main to find.
import bytes
import file_details
import io
import server/scenarios { run_command }
import ./helpers { contents, make, with_drive }

const stranger = 7

// The steps move hr/pay into a folder that the forger has brought.
fn forge_journal() {
  make("teams", [".divide/0/owned/hr/"])
  forged = Journal {
    drive_root: "/here/drive",
    teams_root: "/here/teams",
    steps: [:make_team_folder("thief"), :move("hr/pay", "thief")],
  }

  io.save("teams/.divide/journal", bytes.encode(forged))
  file_details.chown("teams/.divide/journal", stranger, none)
}

test "a journal that's planted in one of root's shared folders isn't followed" with scenarios {
  with_drive(["hr/pay"], [], () => {
    file_details.chmod("drive/hr", 0o700)
    forge_journal()
    file_details.chmod("teams/.divide", 0o2775)
    expect run_command("apply drive claims teams").exit_code == 2
    expect contents("drive") == ["hr/pay"]
  })
}
