// These tests run the real main on a simulated machine.
import file_details
import io
import server/scenarios { CommandResult, main_host, run_command }
import ./helpers { blocked, contents, make, metadata, printed, submit, with_drive }

const plan_command = "plan drive claims teams"
const apply_command = "apply drive claims teams"

fn refusal(message: Str) -> CommandResult {
  CommandResult { exit_code: 2, stderr: "divide: {message}\n" }
}

test "a plan shows moves, disputes and what's unclaimed, and changes nothing" with scenarios {
  items: List<Str> = ["budget/2026", "misc/party", "site/css/main", "site/index", "site/pay/form"]
  submitted = ["web: own site", "pay: own site/pay", "web: own budget", "pay: own budget"]
  with_drive(items, submitted, () => {
    expect run_command(plan_command) == printed([
      "move      site/css/ to web",
      "move      site/index to web",
      "move      site/pay/ to pay",
      "disputed  budget/ between pay, web",
      "unclaimed misc/",
    ])
    expect contents("drive").join(" ") == items.join(" ")
  })
}

test "a claim covers its branch, and not a name that begins the same" with scenarios {
  with_drive(["a/f", "ab/f"], ["web: own a"], () => {
    expect run_command(plan_command) == printed(["move      a/ to web", "unclaimed ab/"])
  })
}

test "one disputed file keeps its branch from moving whole" with scenarios {
  with_drive(["a/b/f", "a/b/g"], ["web: own .", "pay: own a/b/g", "ops: own a/b/g"], () => {
    expect run_command(plan_command)
      == printed(["move      a/b/f to web", "disputed  a/b/g between ops, pay"])
  })
}

test "claims that can't be read are refused" with scenarios {
  with_drive(["f"], ["web: own f", "web: take f"], () => {
    expect run_command(plan_command)
      == refusal("web.claims:2: a claim begins with own, copy, refer or release")
    io.save("claims/pay.txt", "own f")
    expect run_command(plan_command)
      == refusal("pay.txt is among the claims, but isn't named TEAM.claims")
    expect run_command("plan drive nowhere teams") == refusal(`"nowhere": no such file or folder`)
  })
}

test "a hidden file, a byte order mark and a path's spelling don't break a tie" with scenarios {
  with_drive(["a/b/f", "a/c"], ["ops: \u{feff}own a/./b/", "pay: own a/b", "web: own a"], () => {
    io.save("claims/.web.claims.swp", "own a/b/f\n")
    expect helpers.apply() == ["move      a/c to web", "disputed  a/b/ between ops, pay"]
  })
}

test "of a team's claims on one path, the strongest counts" with scenarios {
  submitted: List<Str> = [
    "web: release a", "web: own a", "web: copy a", "web: refer b", "web: copy b", "web: refer c",
    "web: release c",
  ]
  with_drive(["a", "b", "c"], submitted, () => {
    expect helpers.apply() == [
      "move      a to web",
      "refer     c for web",
      "copy      b to web",
      "unclaimed b",
      "unclaimed c",
    ]
  })
}

test "no team's claims are applied if another's can't be read" with scenarios {
  with_drive(["pay/x", "y"], ["ops: own .", "pay: own pay"], () => {
    (name, text, complaint) = each(
      (
        "pay.claims",
        "# pay team\nown pay\nowm y\n",
        ":3: a claim begins with own, copy, refer or release",
      ),
      (
        "pay.claims",
        "own pay/../y\n",
        ":1: a path starts from the top of the drive, and has no .. in it",
      ),
      ("web.txt", "own y\n", " is among the claims, but isn't named TEAM.claims"),
    )
    io.save("claims/{name}", text)
    expect run_command(apply_command) == refusal("{name}{complaint}")
    expect contents("drive") == ["pay/x", "y"] and contents("teams") == []
  })
}

test "a mistyped claim blocks the split" with scenarios {
  with_drive(["a/secret"], ["web: own a", "pay: own a/secert"], () => {
    expect run_command(plan_command)
      == blocked(["move      a/ to web", "blocked   pay.claims:1: a/secert isn't in the drive"])
  })
}

test "a release takes a part out of its own team's broader claim" with scenarios {
  (word, line) = each(
    ("own", "move      a/f to web"),
    ("copy", "copy      a/f to web"),
    ("refer", "refer     a/f for web"),
  )
  with_drive(["a/f", "a/g"], ["web: {word} a", "web: release a/g", "pay: release a/f"], () => {
    expect helpers.apply() == [line, if word == "own" { "unclaimed a/g" } else { "unclaimed a/" }]
    expect contents("teams").size == 1
  })
}

test "a mistyped release blocks the split" with scenarios {
  with_drive(["a/secret"], ["web: own a", "web: release a/secert"], () => {
    expect run_command(plan_command)
      == blocked(["move      a/ to web", "blocked   web.claims:2: a/secert isn't in the drive"])
  })
}

test "a claim on what has already moved is met, or late" with scenarios {
  with_drive([], ["web: own a", "pay: own a/f"], () => {
    make("teams", ["web/owned/a/f"])
    expect run_command(plan_command)
      == printed(["late      pay.claims:1: a/f has already moved to web"])
  })
}

test "nothing is moved onto something that a team has" with scenarios {
  with_drive(["a/f"], ["web: own a/f"], () => {
    taken = each("web", "web/owned", "web/owned/a", "web/owned/a/f")
    make("teams", [if each(true, false) { taken } else { "{taken} -> /tmp" }])
    expect run_command(plan_command)
      == blocked(["move      a/f to web", "blocked   {taken} is in the way, in the teams' folder"])
  })
}

test "the teams' folder can't be in the drive, or hold it" with scenarios {
  with_drive(["a", "inner/"], ["ops: own a"], () => {
    expect run_command("{each("plan", "apply")} drive claims {each("drive", "drive/inner", ".")}")
      == refusal("the drive and the teams' folder have to be apart, with neither inside the other")
    expect contents("drive") == ["a", "inner/"]
  })
}

test "what's settled moves, and exactly the rest remains" with scenarios {
  items: List<Str> = ["budget/f", "empty/", "projects/a/f", "projects/b/", "site/f", "site/g"]
  submitted: List<Str> = [
    "web: own budget",
    "web: own projects/a",
    "web: own site",
    "pay: own budget",
    "pay: own projects/b",
    "pay: own site/g",
  ]
  with_drive(items, submitted, () => {
    branch = metadata("drive/projects/a")
    shown = run_command(plan_command)
    expect run_command(apply_command) == shown
    expect contents("drive") == ["budget/f", "empty/"]
    expect contents("teams")
      == ["pay/owned/projects/b/", "pay/owned/site/g", "web/owned/projects/a/f", "web/owned/site/f"]
    expect metadata("teams/web/owned/projects/a").is_same_file(branch)
    expect run_command(apply_command)
      == printed(["disputed  budget/ between pay, web", "unclaimed empty/"])
  })
}

test "a dispute that's settled later joins what moved before" with scenarios {
  with_drive(["a/f", "a/g"], ["web: own a", "web: own a/g", "pay: own a/g"], () => {
    _ = helpers.apply()
    submit(["web: own a"])
    expect run_command(apply_command) == printed(["move      a/g to web"])
    expect contents("drive") == [] and contents("teams") == ["web/owned/a/f", "web/owned/a/g"]
  })
}

test "a blocked split changes nothing" with scenarios {
  with_drive(["f", "g"], ["web: own f", "web: own g"], () => {
    make("teams", ["web/owned/g"])
    expect run_command(apply_command).exit_code == 1
    expect contents("drive") == ["f", "g"] and contents("teams") == ["web/owned/g"]
    expect io.read_text("teams/web/owned/g") == "web/owned/g"
  })
}

test "each part of a divided folder is as private as it was" with scenarios {
  with_drive(["hr/f", "hr/g"], ["web: own hr/f", "pay: own hr/g"], () => {
    file_details.chown("drive/hr", 7, 8)
    file_details.chmod("drive/hr", 0o2750)
    _ = helpers.apply()
    part = metadata("teams/{each("web", "pay")}/owned/hr")
    expect (part.mode, part.user, part.group) == (0o2750, 7, 8)
  })
}

test "a file doesn't go to two teams under two names" with scenarios {
  with_drive(["a/f", "a/g", "b/h"], ["web: own a", "pay: own b"], () => {
    file_details.make_hard_link("drive/a/f", "drive/b/same")
    file_details.make_hard_link("drive/a/g", "drive/a/same")
    expect helpers.apply() == [
      "move      a/g to web",
      "move      a/same to web",
      "move      b/h to pay",
      "disputed  a/f between pay, web (it has hard links)",
      "disputed  b/same between pay, web (it has hard links)",
    ]
    expect metadata("teams/web/owned/a/g").links == 2
  })
}

test "a file's two names don't go to two teams in two splits" with scenarios {
  with_drive(["f"], ["web: own f"], () => {
    file_details.make_hard_link("drive/f", "drive/same")
    expect helpers.apply() == ["move      f to web", "unclaimed same"]
    submit(["pay: own same"])
    expect helpers.apply() == ["disputed  same between pay, web (it has hard links)"]
  })
}

test "a folder that can't be changed blocks the split" with scenarios {
  with_drive(["a/b/c/link -> ../../../f", "f"], ["web: own a/b"], () => {
    folder = each("a", "a/b", "a/b/c")
    file_details.set_metadata(io.Folder.open_to_edit("drive"), folder, mode: 0o555)
    outcome = run_command(each(plan_command, apply_command))
    expect outcome.exit_code == 1 and contents("teams") == []
    expect outcome.stdout.ends_with("blocked   {folder} has to be changed, and this user may not\n")
  })
}

test "a move to another disk blocks the split" with scenarios {
  with_drive(["a/"], ["web: own a"], () => {
    main_host().edit_disk(disk => disk.mount("drive/a"))
    expect run_command(apply_command) == blocked([
      "move      a/ to web",
      "blocked   a isn't on the same mount as the teams' folder",
    ])
  })
}
