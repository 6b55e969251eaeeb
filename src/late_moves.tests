// Hands things over from one team's owned folder to another's, with the real main.
import file_details
import io
import server/scenarios { run_command }
import ./helpers { apply, apply_late, contents, make, metadata, with_drive }

fn transfers() -> List<Text> {
  apply_late().filter(line => line.starts_with("move") or line.starts_with("hand"))
}

test "nothing is handed over without --late, and with it a branch goes whole" with scenarios {
  with_drive([], ["ops: release projects/pay", "pay: own projects/pay"], () => {
    make("teams", ["ops/owned/projects/pay/f"])
    branch = metadata("teams/ops/owned/projects/pay")
    expect apply() == ["late      pay.claims:1: projects/pay has already moved to ops"]
    expect transfers() == ["hand      projects/pay/ from ops to pay"]
    expect contents("teams") == ["ops/owned/", "pay/owned/projects/pay/f"]
    expect metadata("teams/pay/owned/projects/pay").is_same_file(branch)
  })
}

test "handovers follow the moves, by holder and then by path" with scenarios {
  submitted: List<Str> = ["ops: release .", "ops: own a", "pay: own .", "pay: release a"]
  with_drive(["z"], submitted, () => {
    make("teams", ["ops/owned/b/", "ops/owned/c -> gone", "pay/owned/a"])
    expect transfers() == [
      "move      z to pay",
      "hand      b/ from ops to pay",
      "hand      c from ops to pay",
      "hand      a from pay to ops",
    ]
    expect contents("teams")
      == ["ops/owned/a", "pay/owned/b/", "pay/owned/c -> gone", "pay/owned/z"]
  })
}

test "an emptied folder is removed, even if its holder still claims it" with scenarios {
  with_drive([], ["ops: own .", "ops: release b/c/x", "pay: own b/c/x"], () => {
    make("teams", ["ops/owned/b/c/x", "ops/owned/empty/"])
    expect transfers() == ["hand      b/c/x from ops to pay"]
    expect contents("teams") == ["ops/owned/empty/", "pay/owned/b/c/x"]
  })
}

test "an emptied folder stays if its holder wins the drive's, as the next split would remake it"
    with scenarios {
  with_drive(
    ["b/y"],
    ["ops: own b", "ops: release b/x", "ops: release b/y", "pay: own b/x"],
    () => {
      make("teams", ["ops/owned/b/x"])
      expect transfers() == ["hand      b/x from ops to pay"]
      expect contents("teams") == ["ops/owned/b/", "pay/owned/b/x"]
    },
  )
}

test "a folder doesn't go whole if its holder gets something in it" with scenarios {
  with_drive([], ["ops: release b", "ops: own b/y", "pay: own b", "web: release b"], () => {
    make(".", ["teams/ops/owned/b/x", "{each("drive", "teams/web/owned")}/b/y"])
    expect transfers().has("hand      b/x from ops to pay")
    expect contents("teams").first_items(2) == ["ops/owned/b/y", "pay/owned/b/x"]
  })
}

test "the first of several folders of one path goes whole, and the rest join it" with scenarios {
  submitted: List<Str> = ["ops: release b", "ops: own b/c/kept", "pay: own b", "web: release b"]
  with_drive(["b/f"], submitted, () => {
    make("teams", ["ops/owned/b/c/g", "ops/owned/b/c/kept", "ops/owned/b/d/h"])
    make("teams", ["web/owned/b/c/", "web/owned/b/d/i"])
    expect transfers() == [
      "move      b/ to pay",
      "hand      b/c/g from ops to pay",
      "hand      b/d/ from ops to pay",
      "hand      b/d/i from web to pay",
    ]
    expect contents("teams/pay/owned/b") == ["c/g", "d/h", "d/i", "f"]
    expect contents("teams/web") == ["owned/"]
  })
}

test "a new folder mirrors the first that it gets something from" with scenarios {
  (claimed, mode) = each(("b/f", 0o700), ("b/g", 0o710), ("b/h", 0o750))
  submitted: List<Str> = [
    "ops: release .", "web: release .", "pay: own .", "pay: release b", "pay: own b/h",
  ]
  with_drive(["b/f"], submitted + ["pay: own {claimed}"], () => {
    make("teams", ["ops/owned/b/g", "web/owned/b/h"])
    tops: List<(Path, Int)> = [
      ("drive", 0o700),
      ("teams/ops/owned", 0o710),
      ("teams/web/owned", 0o750),
    ]
    for (top, own) in tops {
      file_details.chmod(top, own)
      file_details.chmod("{top}/b", own)
    }

    _ = apply_late()
    expect metadata("teams/pay/owned").mode == mode and metadata("teams/pay/owned/b").mode == mode
  })
}

test "a holder's folder that can't be changed blocks the split" with scenarios {
  with_drive([], ["ops: release b", "pay: own b/c"], () => {
    make("teams", ["ops/owned/b/c/x"])
    folder = each("ops/owned", "ops/owned/b", "ops/owned/b/c")
    file_details.set_metadata(io.Folder.open_to_edit("teams"), folder, mode: 0o555)
    outcome = run_command("apply drive claims teams --late")
    expect outcome.exit_code == 1 and contents("teams") == ["ops/owned/b/c/x"]
    expect outcome.stdout.contains("blocked   {folder} (in the teams' folder) has to be changed")
  })
}

test "a read-only folder from the drive blocks the split if a handover goes into it"
    with scenarios {
  with_drive(["b/c/f"], ["ops: release b", "pay: own b"], () => {
    make("teams", ["ops/owned/b/c/x"])
    file_details.chmod("drive/b/c", 0o555)
    outcome = run_command("apply drive claims teams --late")
    expect outcome.exit_code == 1 and contents("teams") == ["ops/owned/b/c/x"]
    expect outcome.stdout.ends_with("blocked   b/c has to be changed, and this user may not\n")
  })
}

test "a hard link in the drive moves along with the name that's handed over" with scenarios {
  with_drive(["g"], ["ops: release f", "pay: own ."], () => {
    make("teams", ["ops/owned/"])
    file_details.make_hard_link("drive/g", "teams/ops/owned/f")
    expect apply()[0] == "disputed  g between ops, pay (it has hard links)"
    expect transfers() == ["move      g to pay", "hand      f from ops to pay"]
  })
}

test "a hard link in the drive is disputed with the holder if a third team claims it"
    with scenarios {
  with_drive(["g"], ["ops: release f", "pay: own f", "web: own g"], () => {
    make("teams", ["ops/owned/"])
    file_details.make_hard_link("drive/g", "teams/ops/owned/f")
    expect apply_late() == [
      "disputed  g between ops, web (it has hard links)",
      "late      pay.claims:1: f has already moved to ops",
    ]
  })
}

test "a team's file is in the way of a folder that it wins, as without --late" with scenarios {
  with_drive(["b/x"], ["ops: own b", "ops: release b/x"], () => {
    make("teams", ["ops/owned/b"])
    outcome = run_command("apply drive claims teams --late")
    expect outcome.exit_code == 1 and outcome == run_command("apply drive claims teams")
  })
}
