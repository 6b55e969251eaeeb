// divide plan DRIVE CLAIMS
import cli
import io
import system
import ./claims
import ./names
import ./report
import ./settlement
import ./tree

// Divides a shared drive among the teams that claim parts of it.
data Options { command: Command }

type Command =
  | plan(Folders)  // show what would happen, and change nothing

data Folders {
  drive: cli.File,   // the old shared drive
  claims: cli.File,  // a folder with a file TEAM.claims for each team
}

Options is cli.Cli { command as "COMMAND" }
Folders is cli.Cli { drive as "DRIVE", claims as "CLAIMS" }

fn show_plan(folders: Folders) {
  submitted = claims.read_folder(folders.claims.path())
  path = folders.drive.path()
  drive = tree.scan(io.Folder.open_to_read(path), io.real_path(path))
  io.write_stdout(report.describe(drive, settlement.settle(drive, submitted)))
}

fn explain(unreadable: claims.Unreadable) -> Text {
  match unreadable {
    :bad_line(team, line_number, mistake) => "{claims.source(team, line_number)}: {mistake.message}"
    :stray_file(name) => "{names.show(name)} is among the claims, but isn't named TEAM.claims"
  }
}

fn complain(exit_code: u8, message: Str) -> u8 {
  io.report(exit_code, "divide: {system.unquoted_line(message)}")
}

fn main() -> u8 {
  options = cli.read<Options>("divide") catch e { return cli.report(e) }
  :plan(folders) = options.command
  show_plan(folders) catch failure {
    return match failure {
      claims.Unreadable(unreadable) => complain(2, explain(unreadable))
      io.Error(e) => complain(2, "{e}")
    }
  }

  0
}
