// Runs the real main with --index on a simulated machine.
import file_details
import io
import system
import server/scenarios { main_host, run_command }
import ./helpers { blocked, contents, make, metadata, printed, submit, with_drive }

const plan_command = "plan drive claims teams --index"
const apply_command = "apply drive claims teams --index"
const in_the_way = "blocked   index.txt is in the way, in the teams' folder"

fn read_index() -> Text { io.read_text("teams/index.txt") }

test "a plan counts the files and links that teams will own, and writes nothing" with scenarios {
  submitted: List<Str> = ["ops: own a", "pay: copy .", "web: refer ."]
  with_drive(["a/f", "a/link -> f", "a/empty/", "unclaimed"], submitted, () => {
    make("teams", ["old/notes", "old/owned/saved", "stray/owned"])
    before = contents("teams")
    expect run_command(plan_command).stdout.lines().last_items(4) == [
      "unclaimed unclaimed",
      "index     3 listed in index.txt",
      "late      pay.claims:1: part of . has already moved to old",
      "late      web.claims:1: part of . has already moved to old",
    ]
    expect contents("teams") == before
  })
}

test "an index that's in order, quoted and up to date gets no line" with scenarios {
  with_drive(["a.txt"], ["pay: own a.txt"], () => {
    make("teams", ["web/owned/a/x", "ops/owned/a/x", "ops/owned/b\tc", "web/copies/z"])
    io.save("teams/index.txt", "# divide index\na/x\tops\na/x\tweb\na.txt\tpay\n\"b\\x09c\"\tops\n")
    expect run_command(plan_command) == printed(["move      a.txt to pay"])
  })
}

test "a file that isn't an index blocks the split, but only with --index" with scenarios {
  with_drive(["a", "b"], ["ops: own a"], () => {
    text = each(
      "Desks and phone numbers\n",
      "",
      "# divide",
      "# divide indexes\n",
      "# divide index\r\n",
      "\n# divide index\n",
    )
    io.save("teams/index.txt", text)
    expect run_command(each(plan_command, apply_command)) == blocked([
      "move      a to ops",
      "unclaimed b",
      "index     1 listed in index.txt",
      in_the_way,
    ])
    expect contents("drive") == ["a", "b"] and contents("teams") == ["index.txt"]
    expect helpers.apply() == ["move      a to ops", "unclaimed b"] and read_index() == text
  })
}

test "a folder, a link or an unreadable file named index.txt blocks the split" with scenarios {
  with_drive([], [], () => {
    item = each("index.txt/", "index.txt -> real", "index.txt -> nowhere", "index.txt")
    make("teams", [item])
    io.save("teams/real", "# divide index\n")
    if item == "index.txt" { file_details.chmod("teams/index.txt", 0) }
    expect run_command(apply_command) == blocked(["index     0 listed in index.txt", in_the_way])
  })
}

test "the folder of a team that's named index.txt is in the index's way" with scenarios {
  with_drive(["a"], ["index.txt: own a"], () => {
    earlier = each("", "# divide index\n", "Desks\n")
    if earlier != "" { io.save("teams/index.txt", earlier) }
    expect run_command(apply_command)
      == blocked(["move      a to index.txt", "index     1 listed in index.txt", in_the_way])
  })
}

test "a file whose move is blocked is counted once" with scenarios {
  with_drive(["a"], ["ops: own a"], () => {
    taken = each("ops", "ops/owned", "ops/owned/a")
    make("teams", [taken])
    expect run_command(apply_command) == blocked([
      "move      a to ops",
      "index     1 listed in index.txt",
      "blocked   {taken} is in the way, in the teams' folder",
    ])
    expect contents("teams") == [taken]
  })
}

// The plan has to show the same.
fn expect_applied(lines: [Str], options: Str = "") {
  expect run_command("{plan_command}{options}") == printed(lines)
  expect run_command("{apply_command}{options}") == printed(lines)
}

test "the index follows a split, a handover and what's been saved since" with scenarios {
  items: List<Str> = [
    "site/home.html", "site/news/may.html", "brand/logo.svg", "budget/2027.ods", "party/quiz.odt",
  ]
  lasting: List<Str> = [
    "web: own site", "web: own budget", "web: copy brand", "design: own budget",
    "design: refer site",
  ]
  left: List<Str> = ["disputed  budget/ between design, web", "unclaimed party/"]
  with_drive(items, lasting + ["design: own brand"], () => {
    given: List<Str> = [
      "move      brand/ to design",
      "move      site/ to web",
      "refer     site/ for design",
      "copy      brand/ to web",
    ]
    expect_applied(given + left + ["index     3 listed in index.txt"])
    expect read_index()
      == "# divide index\nbrand/logo.svg\tdesign\nsite/home.html\tweb\nsite/news/may.html\tweb\n"
    written = io.stat("teams/index.txt")
    expect_applied(left)
    expect io.stat("teams/index.txt") == written

    submit(lasting + ["design: release brand", "press: own brand", "press: own site/news"])
    make("teams", ["web/owned/site/draft.html"])
    expect_applied(
      [
        "hand      brand/ from design to press",
        left[0],
        left[1],
        "index     4 listed in index.txt",
        "late      press.claims:2: site/news has already moved to web",
      ],
      " --late",
    )
    expect read_index().lines() == [
      "# divide index",
      "brand/logo.svg\tpress",
      "site/draft.html\tweb",
      "site/home.html\tweb",
      "site/news/may.html\tweb",
    ]
  })
}

test "an earlier index is replaced, even if nothing moves" with scenarios {
  with_drive(["a", "b"], ["ops: own a", "pay: own a"], () => {
    earlier = each("# divide index\ngone\tops\n", "# divide index")
    io.save("teams/index.txt", earlier)
    file_details.make_hard_link("teams/index.txt", "kept")
    expect_applied([
      "disputed  a between ops, pay",
      "unclaimed b",
      "index     0 listed in index.txt",
    ])
    expect read_index() == "# divide index\n" and contents("teams") == ["index.txt"]
    expect io.read_text("kept") == earlier
  })
}

test "without --index, no index is made or updated" with scenarios {
  with_drive(["a", "b"], ["ops: own a"], () => {
    _ = helpers.apply()
    expect contents("teams") == ["ops/owned/a"]
    expect_applied(["unclaimed b", "index     1 listed in index.txt"])
    submit(["ops: own b"])
    expect helpers.apply() == ["move      b to ops"] and read_index() == "# divide index\na\tops\n"

    // The new one is just as long.
    io.remove("teams/ops/owned/a")
    expect_applied(["index     1 listed in index.txt"])
    expect read_index() == "# divide index\nb\tops\n"
  })
}

test "the index's lines go by the names themselves, and not by how they're quoted" with scenarios {
  with_drive([], [], () => {
    make("teams", ["z\t/owned/a", "z/owned/a", "z/owned/b\n", "z/owned/B"])
    expect_applied(["index     4 listed in index.txt"])
    expect read_index() == "# divide index\nB\tz\na\tz\na\t\"z\\x09\"\n\"b\\x0a\"\tz\n"
  })
}

test "those who can list the drive can read the index, whatever the umask" with scenarios {
  with_drive(["a"], ["ops: own a"], () => {
    (drive_mode, index_mode) = each((0o777, 0o644), (0o2770, 0o640), (0o711, 0o600))
    file_details.chown("drive", 7, 8)
    file_details.chmod("drive", drive_mode)
    main_host().edit_disk(disk => { disk.default_umask = each(0, 0o077) })
    expect_applied(["move      a to ops", "index     1 listed in index.txt"])
    made = metadata("teams/index.txt")
    expect (made.mode, made.user, made.group) == (index_mode, 0, 8)
  })
}

test "an index that can't be written stops the split before it begins" with scenarios {
  with_drive(["a"], ["ops: own a"], () => {
    main_host().edit_disk(disk => { disk.max_file_size = 16 })
    expect run_command(apply_command).exit_code == 2
    expect contents("drive") == ["a"] and contents("teams") == []
  })
}

test "an index is replaced if the drive has been closed, or it's been opened" with scenarios {
  with_drive(["a"], ["ops: own a"], () => {
    expect_applied(["move      a to ops", "index     1 listed in index.txt"])
    file_details.chmod("drive", 0o700)
    file_details.chmod("teams/ops", 0o700)
    for mode in [0o644, 0o640, 0o404] {
      file_details.chmod("teams/index.txt", mode)
      expect_applied(["index     1 listed in index.txt"])
      expect read_index() == "# divide index\na\tops\n"
      expect metadata("teams/index.txt").mode == 0o600
      expect_applied([])
    }
  })
}

test "an index that lets in no more readers keeps permissions that were set by hand"
    with scenarios {
  with_drive(["a"], ["ops: own a"], () => {
    file_details.chmod("drive", 0o750)
    expect_applied(["move      a to ops", "index     1 listed in index.txt"])
    mode = each(0o600, 0o400, 0o751)
    file_details.chmod("teams/index.txt", mode)
    expect_applied([])
    expect read_index() == "# divide index\na\tops\n" and metadata("teams/index.txt").mode == mode
  })
}

test "a link to the index that's made before it leads to it afterwards" with scenarios {
  with_drive(["l -> ../teams/index.txt"], ["web: own l"], () => {
    expect_applied([
      "move      l to web",
      "repoint   l from ../teams/index.txt to ../../index.txt",
      "index     1 listed in index.txt",
    ])
    expect io.read_text(system.any_path("teams/web/owned/l")) == read_index()
    expect_applied([])
  })
}
