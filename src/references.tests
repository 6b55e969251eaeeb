// Claims to refer, through the real main.
import file_details
import io
import server/scenarios { run_command }
import ./helpers {
  apply, apply_blocked, apply_late, blocked_report, contents, everything, make, submit, with_drive,
}
import ./model { read_through }

test "a branch that stays together gets one link, wherever it ends up" with scenarios {
  with_drive(["a/f", "b/f"], ["web: own a", "pay: refer ."], () => {
    expect apply()
      == ["move      a/ to web", "refer     a/ for pay", "refer     b/ for pay", "unclaimed b/"]
    expect contents("teams/pay/references") == ["a -> ../../web/owned/a", "b -> ../../../drive/b"]
    expect apply() == ["unclaimed b/"]
  })
}

test "a divided branch gets a link to each part" with scenarios {
  with_drive(["a/f", "a/g/h"], ["web: own a", "ops: own a/g", "pay: refer a"], () => {
    _ = apply()
    expect contents("teams/pay/references")
      == ["a/f -> ../../../web/owned/a/f", "a/g -> ../../../ops/owned/a/g"]
  })
}

test "a team's most specific claim says what it gets" with scenarios {
  with_drive(["a/b/f", "a/b/g", "a/h"], ["web: own a", "web: copy a/b", "web: refer a/b/g"], () => {
    _ = apply()
    expect contents("teams/web")
      == ["copies/a/b/f", "owned/a/h", "references/a/b/g -> ../../../../../drive/a/b/g"]
  })
}

test "a reference to a disputed branch follows its parts when it's divided" with scenarios {
  with_drive(["a/f", "a/g"], ["web: own a", "ops: own a", "pay: refer a"], () => {
    _ = apply()
    make("teams", ["pay/shortcut -> references/a/g"])
    submit(["web: own a", "ops: own a/g", "pay: refer a"])
    expect not apply().any(line => line.starts_with("partial"))
    expect contents("teams/pay") == [
      "references/a/f -> ../../../web/owned/a/f",
      "references/a/g -> ../../../ops/owned/a/g",
      "shortcut -> ../ops/owned/a/g",
    ]
  })
}

test "a pipe can't be copied, so it's referred to" with scenarios {
  with_drive(["a/f"], ["pay: copy a"], () => {
    file_details.make_pipe("drive/a/pipe", 0o600)
    expect apply().has("refer     a/pipe for pay")
    expect io.stat("teams/pay/references/a/pipe")?.kind == :pipe
  })
}

test "a reference outlasts its claim, even if its branch is then divided" with scenarios {
  with_drive(["a/f", "a/g"], ["pay: refer a"], () => {
    _ = apply()
    submit([each("web: own a/f", "web: own a", "pay: refer a/f")])
    _ = apply()
    expect io.read_text("teams/pay/references/a/f") == "a/f"
    expect io.read_text("teams/pay/references/a/g") == "a/g"
  })
}

// The branch b has gone to ops, and web has a reference to it.
fn after_b_has_moved(scene: fn()) {
  with_drive(["b/x", "c"], ["ops: own b", "web: refer b"], () => {
    expect apply() == ["move      b/ to ops", "refer     b/ for web", "unclaimed c"]
    scene()
    expect contents("teams/web/references").has("b -> ../../ops/owned/b")
  })
}

const partial_b =
  "partial   web/references/b (in the teams' folder) leads to only a part of b/, which is divided"

test "a reference to a moved branch doesn't block the division of later files" with scenarios {
  after_b_has_moved(() => {
    make("drive", ["b/more", "b/new"])
    submit(["ops: own b", "pay: own b/new", "web: refer b"])
    expect apply()
      == ["move      b/more to ops", "move      b/new to pay", partial_b, "unclaimed c"]
    expect io.read_text("teams/web/references/b/more") == "b/more"
  })
}

test "a reference to a moved branch is partial if later files stay together elsewhere"
    with scenarios {
  after_b_has_moved(() => {
    make("drive", [each("b/new", "b/new/", "b/new/f")])
    submit(["web: refer {each(".", "b", "b/new")}", "pay: own {each("b", "c")}"])
    expect apply().filter(line => line.starts_with("partial")) == [partial_b]
  })
}

test "a reference isn't partial if all that its team asks for joins its moved branch"
    with scenarios {
  after_b_has_moved(() => {
    make("drive", ["b/more", "b/new"])
    submit(["ops: own b/more", "web: refer b", each("ops: own b/new", "web: copy b/new")])
    expect not apply().any(line => line.starts_with("partial") or line.starts_with("refer"))
  })
}

test "a reference to a moved file is partial if its name is used again" with scenarios {
  with_drive(["f"], ["ops: own f", "web: refer f"], () => {
    _ = apply()
    make("drive", ["f"])
    submit(["web: refer f"])
    expect apply() == [
      "partial   web/references/f (in the teams' folder) leads to only a part of f, which is divided",
      "unclaimed f",
    ]
  })
}

test "a stray link or a file is in the way of references to a divided branch" with scenarios {
  with_drive(["b/more", "b/new"], ["pay: own b/new", "web: refer b"], () => {
    make("teams", ["ops/owned/c/x", "ops/copies/b/x"])
    rest = each("", " -> /tmp", " -> ../../ops/owned/{each("b", "c")}", " -> ../../ops/copies/b")
    make("teams", ["web/references/b{rest}"])
    outcome = run_command("apply drive claims teams")
    expect outcome.exit_code == 1
    expect outcome.stdout.ends_with("web/references/b is in the way, in the teams' folder\n")
  })
}

test "a reference to a moved link still says if the folder behind that is divided" with scenarios {
  with_drive(["l -> p", "p/f", "p/g"], ["ops: own l", "web: refer l"], () => {
    _ = apply()
    make("drive", ["l"])
    submit(["pay: own p/f", "web: refer l"])
    start = "partial   web/references/l (in the teams' folder) leads to only a part of"
    expect apply().filter(line => line.starts_with(start))
      == ["{start} p/, which is divided", "{start} l, which is divided"]
  })
}

test "a late reference is one link if its branch ends up together" with scenarios {
  with_drive(["b/y"], ["ops: refer b", "pay: own b", "web: refer ."], () => {
    make("teams", ["ops/owned/b/x", "ops/owned/c/x", "web/owned/c/y"])
    _ = apply_late()
    expect contents("teams/ops/references") == ["b -> ../../pay/owned/b"]
    expect contents("teams/web/references")
      == ["b -> ../../pay/owned/b", "c/x -> ../../../ops/owned/c/x"]
  })
}

test "a reference follows a handover, claimed or not, and leads to all that it did" with scenarios {
  with_drive(["b/c/z", "b/x", "b/y"], ["ops: own b", "web: refer b"], () => {
    _ = apply()
    submit(["ops: release b", "pay: own b"])
    _ = apply_late()
    expect contents("teams/web/references") == ["b -> ../../pay/owned/b"]

    make(".", ["{each("drive", "teams/art/owned")}/b/{each("y", "y/f", "other")}"])
    submit(["pay: release b", "web: own b/x"])
    expect not apply_late().any(line => line.starts_with("partial"))
    expect contents("teams/web/references/b")
      == ["c -> ../../../pay/owned/b/c", "x -> ../../owned/b/x", "y -> ../../../pay/owned/b/y"]
  })
}

test "with --late, a reference that leaves something out becomes a folder of links" with scenarios {
  with_drive(["b/y"], ["web: refer b"], () => {
    target = each("../../ops/owned/b", "../../../drive/b")
    make("teams", ["ops/owned/b/x", "web/references/b -> {target}"])
    expect apply_late() == ["refer     b/x for web", "refer     b/y for web", "unclaimed b/"]
    expect contents("teams/web/references/b")
      == ["x -> ../../../ops/owned/b/x", "y -> ../../../../drive/b/y"]
  })
}

test "with --late, a reference stays partial if it only leaves out a path that's in two places"
    with scenarios {
  after_b_has_moved(() => {
    make("drive", ["b/x"])
    submit(["web: refer b"])
    expect apply_late() == [partial_b, "unclaimed b/", "unclaimed c"]
  })
}

test "whatever else has a late reference's place is in the way" with scenarios {
  with_drive([], ["web: refer f"], () => {
    make("teams", ["ops/owned/f", "web/references/f{each("", "/", " -> ../../../drive/f")}"])
    outcome = run_command("apply drive claims teams --late")
    expect outcome.exit_code == 1
    expect outcome.stdout.ends_with("web/references/f is in the way, in the teams' folder\n")
  })
}

test "a reference to an empty folder makes way for links to what's held at its path"
    with scenarios {
  with_drive(["b/"], ["web: refer b"], () => {
    target = each("../../pay/owned/b", "../../../drive/b")
    make("teams", ["ops/owned/b/x", "pay/owned/b/", "web/references/b -> {target}"])
    expect apply_late() == ["refer     b/x for web", "unclaimed b/"]
  })
}

fn in_the_way(path: Str) -> Text { "web/references/{path} is in the way, in the teams' folder" }

test "a file or a stray link in a reference's place blocks, while it's claimed" with scenarios {
  with_drive(["b/new"], ["web: refer b"], () => {
    make("teams", ["web/references/b{each("", " -> ../../ops/owned/b", " -> /tmp")}"])
    block = "blocked   {in_the_way("b")}\n"
    expect blocked_report(each("", "--late")) == "unclaimed b/\n{block}"
    submit(["ops: own b", "web: refer b"])
    expect blocked_report() == "move      b/ to ops\n{block}"
    expect apply_blocked("--late") == [in_the_way("b")]
    submit(["ops: own b", "web: # nothing now"])
    expect apply() == ["move      b/ to ops"]
  })
}

test "a folder in the place of a file's reference blocks the split" with scenarios {
  with_drive(["a"], ["ops: own a", "pay: own a", "web: refer a"], () => {
    make("teams", ["web/references/a/note"])
    expect blocked_report("--late") == "disputed  a between ops, pay\nblocked   {in_the_way("a")}\n"
  })
}

test "a folder in the place of a folder's reference is filled with links" with scenarios {
  with_drive(["b/x", "b/y"], ["web: refer b"], () => {
    make("teams", ["web/references/b/note"])
    expect apply() == ["refer     b/x for web", "refer     b/y for web", "unclaimed b/"]
  })
}

test "whatever a team has among its references, it reaches its file or is told what to remove"
    with scenarios {
  set_time_limit(120s)
  submitted: List<Str> = [
    "web: refer {each(".", "b/x")}",
    "ops: {each("own b", "own b/x", "own b/y", "release b")}",
  ]
  with_drive(["b/x", "b/y", "c/x"], submitted, () => {
    (path, options) = (each("b", "b/x"), each("", "--late"))
    targets = ["drive/{path}", "drive/c", "drive/c/x", "teams/ops/owned/{path}", "gone"]
    rests: List<Text> = ["", "/"] + targets.map(place => " -> /here/{place}")
    make("teams", ["web/references/{path}{each(rests)}"])
    was_reached = read_through("teams/web/references/{path}") == "b/x"
    if run_command("apply drive claims teams {options}").exit_code != 0 {
      expect apply_blocked(options) == [in_the_way(path)] and not was_reached
      io.Folder.open_to_edit("teams/web/references").remove(path)
      expect run_command("apply drive claims teams {options}").exit_code == 0
    }

    expect read_through("teams/web/references/b/x") == "b/x"
    divided = everything()
    expect run_command("apply drive claims teams {options}").exit_code == 0
    expect everything() == divided
  })
}

const has_gone = "isn't in the drive or an owned folder, so there's nothing to refer to"

test "a claim whose reference has outlived its original gets a warning" with scenarios {
  after_b_has_moved(() => {
    io.rename("teams/ops/owned/b", "teams/ops/owned/b-2026")
    submit(["web: refer b"])
    outcome = run_command("{each("plan", "apply")} drive claims teams {each("", "--late")}")
    expect outcome.exit_code == 0 and outcome.stdout == "unclaimed c\n"
    expect outcome.stderr == "divide: web.claims:1: b {has_gone}\n"
  })
}

test "a claim to refer to something of which only a copy is left gets a warning" with scenarios {
  with_drive(["c"], ["web: own c", "web: refer b"], () => {
    make("teams", ["web/copies/b"])
    outcome = run_command("apply drive claims teams")
    expect outcome.exit_code == 0 and outcome.stdout == "move      c to web\n"
    expect outcome.stderr == "divide: web.claims:2: b {has_gone}\n"
  })
}
