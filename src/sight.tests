// Checks which names the real main puts in the index, where some folders are private.
import file_details
import io
import server/scenarios { run_command }
import ./helpers { make, with_drive }

const warning =
  "divide: index.txt leaves out 1 name, in folders that are closed to some of its readers\n"

// The plan has to find that an index of just these lines is up to date.
fn expect_listed(lines: Str, stderr: Str = "") {
  io.save_private("teams/index.txt", "# divide index\n{lines}")
  planned = run_command("plan drive claims teams --index --late")
  expect planned.exit_code == 0 and planned.stderr == stderr
  expect not planned.stdout.contains("index")
}

test "a name is left out if a reader can't list its folder, or one above it" with scenarios {
  with_drive(
    ["hr/cases/smith", "menu"],
    ["ops: own menu", "ops: own {each("hr", "hr/cases/smith")}"],
    () => {
      folder = each("hr", "hr/cases")
      mode = each(0o700, 0o750, 0o705, 0o711)
      file_details.set_metadata(io.Folder.open_to_edit("drive"), folder, mode: mode)
      expect_listed("menu\tops\n", warning)
    },
  )
}

test "a folder that can be listed but not entered only shows its own names" with scenarios {
  with_drive(["hr/cases/smith", "hr/policy"], ["ops: own hr"], () => {
    file_details.chmod("drive/hr", 0o744)
    expect_listed("hr/policy\tops\n", warning)
  })
}

test "a team's own folders guard what it has saved" with scenarios {
  with_drive([], [], () => {
    make("teams", ["ops/owned/hr/smith", "pay/owned/menu"])
    file_details.chmod("teams/pay", 0o711)
    folder = each("ops", "ops/owned", "ops/owned/hr")
    file_details.set_metadata(io.Folder.open_to_edit("teams"), folder, mode: 0o750)
    expect_listed("menu\tpay\n", warning)
  })
}

test "a private folder stays out of the index when it's handed over" with scenarios {
  with_drive([], ["ops: release hr", "pay: own {each("hr", "hr/smith")}"], () => {
    make("teams", ["ops/owned/hr/smith"])
    file_details.chmod("teams/ops/owned/hr", 0o700)
    expect_listed("", warning)
  })
}

test "a drive that's for one group is listed, but for another group's folder" with scenarios {
  with_drive(["hr/smith", "site/home"], ["ops: own ."], () => {
    here = io.Folder.open_to_edit(".")
    file_details.set_metadata(here, "drive/site/home", mode: 0o600)
    file_details.set_metadata(here, "drive/site", mode: 0o770, user: 6, group: 8)
    file_details.set_metadata(here, "drive/hr", mode: 0o770, user: 6, group: 9)
    file_details.set_metadata(here, "drive", mode: 0o750, user: 7, group: 8)
    expect_listed("site/home\tops\n", warning)
  })
}
