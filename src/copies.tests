// Claims to copy, through the real main.
import file_details
import io
import system { FileTime }
import server/scenarios { main_host, run_command }
import ./helpers { apply, apply_late, contents, make, metadata, submit, with_drive }

test "a team gets its own copy, whoever has the original" with scenarios {
  submitted: List<Str> = ["web: own a", "web: own b", "ops: own b", "pay: copy ."]
  with_drive(["a/e/", "a/f", "b", "c"], submitted, () => {
    expect apply() == [
      "move      a/ to web",
      "copy      a/ to pay",
      "copy      b to pay",
      "copy      c to pay",
      "disputed  b between ops, web",
      "unclaimed c",
    ]
    expect contents("teams/pay/copies") == ["a/e/", "a/f", "b", "c"]
    expect contents("drive") == ["b", "c"]
    io.open_to_write("teams/pay/copies/a/f").write_at(0, "A")
    expect io.read_text("teams/pay/copies/a/f") == "A/f"
    expect io.read_text("teams/web/owned/a/f") == "a/f"
  })
}

test "a copy that's already there is the team's, and isn't made again" with scenarios {
  with_drive(["a/f"], ["pay: copy a"], () => {
    _ = apply()
    io.save("teams/pay/copies/a/f", "edited")
    make("drive", ["a/new"])
    expect apply() == ["copy      a/new to pay", "unclaimed a/"]
    expect io.read_text("teams/pay/copies/a/f") == "edited"
  })
}

test "whatever has a copied file's place counts as that copy" with scenarios {
  with_drive(["a", "b", "c"], ["web: copy ."], () => {
    make("teams", ["web/copies/a", "web/copies/b/note"])
    expect apply() == ["copy      c to web", "unclaimed a", "unclaimed b", "unclaimed c"]
    expect contents("teams/web/copies") == ["a", "b/note", "c"]
    expect io.read_text("teams/web/copies/a") == "web/copies/a"
  })
}

test "a copy keeps permissions, owner and time, but never runs as its owner" with scenarios {
  with_drive(["a/f"], ["pay: copy a"], () => {
    file_details.chown("drive/a/f", 7, 8)
    file_details.chmod("drive/a/f", 0o4750)
    file_details.set_times("drive/a/f", FileTime.from_seconds(9), FileTime.from_seconds(9))
    file_details.chmod("drive/a", 0o550)
    _ = apply()
    made = metadata("teams/pay/copies/a/f")
    expect (made.mode, made.user, made.group, made.modified.seconds) == (0o750, 7, 8, 9)
    expect metadata("teams/pay/copies/a").mode == 0o550
  })
}

test "a copied link leads to the team's copy, or else to the original" with scenarios {
  items: List<Str> = ["a/abs -> /here/drive/a/f", "a/f", "a/in -> f", "a/out -> ../g", "g"]
  with_drive(items, ["web: own .", "pay: copy a"], () => {
    _ = apply()
    expect contents("teams/pay/copies/a")
      == ["abs -> /here/teams/pay/copies/a/f", "f", "in -> f", "out -> ../../../web/owned/g"]
  })
}

test "a copied link isn't cut by a link on its way that leads to the original" with scenarios {
  items: List<Str> = ["d/f", "d/g", "l -> s/f", "s -> t", "t -> d"]
  with_drive(items, [], () => {
    // Either t isn't copied, or it was copied before d was.
    if each(true, false) {
      submit(["pay: copy t"])
      _ = apply()
      submit(["web: own d/f", "pay: copy ."])
    } else {
      submit(["web: own d/f", "pay: copy d", "pay: copy l", "pay: copy s"])
    }

    _ = apply()
    expect io.read_text("teams/pay/copies/l") == "d/f"
  })
}

test "a copy that doesn't fit stops the split before anything moves" with scenarios {
  with_drive(["f"], ["web: own f", "pay: copy f"], () => {
    io.save("drive/f", "x".repeat(100_000))
    main_host().edit_disk(disk => { disk.free_bytes = 50_000 })
    expect run_command("apply drive claims teams").exit_code == 2
    expect contents("drive") == ["f"] and contents("teams") == []
  })
}

fn late_copies() -> List<Text> { apply_late().filter(line => line.starts_with("copy")) }

test "a late copy needs no consent, and gathers a branch from wherever it is" with scenarios {
  with_drive(["b/l -> ../../teams/ops/owned/b/x"], ["web: copy b"], () => {
    make("teams", ["ops/owned/b/out -> ../f", "ops/owned/b/x", "ops/owned/f", "pay/owned/b/e/"])
    expect late_copies() == ["copy      b/ to web"]
    expect contents("teams/web/copies/b") == ["e/", "l -> x", "out -> ../../../ops/owned/f", "x"]
    expect io.read_text("teams/web/copies/b/x") == "ops/owned/b/x"
  })
}

test "a holder gets a copy of what it hands over, but not of what it keeps" with scenarios {
  with_drive([], ["ops: copy .", "pay: own b/x"], () => {
    make("teams/ops/owned", ["b/x", "b/y", "c/z"])
    expect late_copies() == ["copy      b/x to ops"]
    expect contents("teams/ops") == ["copies/b/x", "owned/b/y", "owned/c/z"]
  })
}

test "of a path that's in several places, only the drive's is copied" with scenarios {
  with_drive(["b/f"], ["web: copy ."], () => {
    make("teams", [
      "ops/owned/b/g", "ops/owned/x", "pay/owned/b", "pay/owned/l -> b", "pay/owned/x",
    ])
    expect late_copies() == ["copy      b/ to web", "copy      l to web"]
    expect contents("teams/web/copies") == ["b/f", "l -> ../../pay/owned/b"]
  })
}

test "a copied folder mirrors the first that it gets something from" with scenarios {
  with_drive([each("b/", "b/f")], ["web: copy b", "web: release b/f"], () => {
    make("teams", ["art/owned/b/f", "ops/owned/b/y", "ops-2/owned/b/x"])
    file_details.chmod("teams/ops/owned/b", 0o550)
    _ = apply_late()
    expect metadata("teams/web/copies/b").mode == 0o550
  })
}
