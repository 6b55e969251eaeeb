// Runs the real main with --index on a simulated machine.
import file_details
import io
import server/scenarios { CommandResult, run_command }
import ./helpers { contents, make, with_drive }

const plan_command = "plan drive claims teams --index"
const apply_command = "apply drive claims teams --index"
const in_the_way = "blocked   index.txt is in the way, in the teams' folder"

fn printed(lines: [Str]) -> CommandResult {
  CommandResult { stdout: lines.map(line => "{line}\n").join("") }
}

fn blocked(lines: [Str]) -> CommandResult {
  CommandResult { ..printed(lines), exit_code: 1, stderr: "divide: the split is blocked\n" }
}

fn read_index() -> Text { io.read_text("teams/index.txt") }

test "a plan counts the files and links that teams will own, and writes nothing" with scenarios {
  submitted: List<Str> = ["ops: own a", "pay: copy .", "web: refer ."]
  with_drive(["a/f", "a/link -> f", "a/empty/", "unclaimed"], submitted, () => {
    make("teams", ["old/notes", "old/owned/saved", "stray/owned"])
    before = contents("teams")
    expect run_command(plan_command).stdout.lines().last_items(4) == [
      "unclaimed unclaimed",
      "index     3 listed in index.txt",
      "late      pay.claims:1: part of . has already moved to old",
      "late      web.claims:1: part of . has already moved to old",
    ]
    expect contents("teams") == before
  })
}

test "an index that's in order, quoted and up to date gets no line" with scenarios {
  with_drive(["a.txt"], ["pay: own a.txt"], () => {
    make("teams", ["web/owned/a/x", "ops/owned/a/x", "ops/owned/b\tc", "web/copies/z"])
    io.save("teams/index.txt", "# divide index\na/x\tops\na/x\tweb\na.txt\tpay\n\"b\\x09c\"\tops\n")
    expect run_command(plan_command) == printed(["move      a.txt to pay"])
  })
}

test "a file that isn't an index blocks the split, but only with --index" with scenarios {
  with_drive(["a", "b"], ["ops: own a"], () => {
    text = each(
      "Desks and phone numbers\n",
      "",
      "# divide",
      "# divide indexes\n",
      "# divide index\r\n",
      "\n# divide index\n",
    )
    io.save("teams/index.txt", text)
    expect run_command(each(plan_command, apply_command)) == blocked([
      "move      a to ops",
      "unclaimed b",
      "index     1 listed in index.txt",
      in_the_way,
    ])
    expect contents("drive") == ["a", "b"] and contents("teams") == ["index.txt"]
    expect helpers.apply() == ["move      a to ops", "unclaimed b"] and read_index() == text
  })
}

test "so does a folder, a link or a file that can't be read" with scenarios {
  with_drive([], [], () => {
    item = each("index.txt/", "index.txt -> real", "index.txt -> nowhere", "index.txt")
    make("teams", [item])
    io.save("teams/real", "# divide index\n")
    if item == "index.txt" { file_details.chmod("teams/index.txt", 0) }
    expect run_command(apply_command) == blocked(["index     0 listed in index.txt", in_the_way])
  })
}

test "so does the folder of a team that's named index.txt" with scenarios {
  with_drive(["a"], ["index.txt: own a"], () => {
    earlier = each("", "# divide index\n", "Desks\n")
    if earlier != "" { io.save("teams/index.txt", earlier) }
    expect run_command(apply_command)
      == blocked(["move      a to index.txt", "index     1 listed in index.txt", in_the_way])
  })
}

test "a file whose move is blocked is counted once" with scenarios {
  with_drive(["a"], ["ops: own a"], () => {
    taken = each("ops", "ops/owned", "ops/owned/a")
    make("teams", [taken])
    expect run_command(apply_command) == blocked([
      "move      a to ops",
      "index     1 listed in index.txt",
      "blocked   {taken} is in the way, in the teams' folder",
    ])
    expect contents("teams") == [taken]
  })
}
