// Leaves a journal that the program didn't write, for the real main to find.
import bytes
import codec
import file_details
import io
import server/scenarios { main_host, run_command }
import ./helpers { contents, everything, make, with_drive }

const stranger = 7

// The steps move hr/pay into a folder that the forger has brought.
fn forge_journal() {
  make("teams", [".divide/0/owned/hr/"])
  forged = Journal {
    drive_root: "/here/drive",
    teams_root: "/here/teams",
    steps: [:make_team_folder("thief"), :move(:old_drive, "hr/pay", "thief")],
  }

  io.save("teams/.divide/journal", bytes.encode(forged))
  file_details.chown("teams/.divide/journal", stranger, none)
}

test "a journal that's planted in one of root's shared folders isn't followed" with scenarios {
  with_drive(["hr/pay"], [], () => {
    file_details.chmod("drive/hr", 0o700)
    forge_journal()
    file_details.chmod("teams/.divide", 0o2775)
    expect run_command("apply drive claims teams").exit_code == 2
    expect contents("drive") == ["hr/pay"]
  })
}

test "what's in the work folder is only acted on if nobody else could have put it there"
    with scenarios {
  with_drive(["hr/pay"], [], () => {
    has_journal = each(true, false)
    if has_journal { forge_journal() } else { make("teams", [".divide/minutes"]) }
    owner = each(0, stranger)
    others_rights = each(0, 0o020, 0o002, 0o070, 0o055, 0o1077, 0o2075)
    file_details.chmod("teams/.divide", 0o700 | others_rights)
    file_details.chown("teams/.divide", owner, none)

    before = everything()
    outcome = run_command("apply drive claims teams")
    is_trusted = owner == 0 and others_rights == 0
    expect outcome.exit_code == (if is_trusted { 0 } else { 2 })
    expect (everything() == before) == not is_trusted
  })
}

test "a disk that gives everything one mode can still be divided" with scenarios {
  with_drive(["hr/pay"], [each("web: own hr", "web: own hr/pay")], () => {
    main_host().edit_disk(disk => { disk.fixed_mode = each(0o755, 0o777) })
    is_interrupted = each(true, false)
    if is_interrupted { make("teams", [".divide/0"]) }
    expect run_command("apply drive claims teams").exit_code == 0
    expect contents("teams") == ["web/owned/hr/pay"]
  })
}

test "a split that was begun before steps had sources is finished" with scenarios {
  // That program saved this, to move b/x to ops and remove b.
  saved = "83978f019dfcec4b2f686572652f647269766563c25f1843622f78436f7073c0e0c6c1e22941624b2f6865"
    + "72652f7465616d73"
  with_drive(["b/x"], [], () => {
    make("teams", [".divide/", "ops/owned/b/"])
    file_details.chmod("teams/.divide", 0o700)
    io.save("teams/.divide/journal", codec.from_hex(saved) else panic("it's hex"))
    expect run_command("apply drive claims teams").exit_code == 0
    expect contents("drive") == [] and contents("teams") == ["ops/owned/b/x"]
  })
}
