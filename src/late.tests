// Claims on what an earlier split has moved, through the real main.
import file_details
import server/scenarios { run_command }
import ./helpers { apply, apply_late, make, submit, with_drive }

test "a claim on a partly moved branch is told that it gets less" with scenarios {
  with_drive(["b/x", "b/y"], ["ops: own b/x", "pay: refer b"], () => {
    expect apply()
      == ["move      b/x to ops", "refer     b/x for pay", "refer     b/y for pay", "unclaimed b/y"]

    submit(["ops: own b/x", "pay: refer b", "web: copy b"])
    expect apply() == [
      "copy      b/ to web",
      "unclaimed b/",
      "late      web.claims:1: part of b has already moved to ops",
    ]

    submit(["ops: own b/x", "pay: refer b", "web: copy b/y", "web: refer b", "web: own b/x"])
    expect run_command("plan drive claims teams").stdout.lines()
      == ["unclaimed b/", "late      web.claims:3: b/x has already moved to ops"]
  })
}

test "a claim to own misses what it would tie for, but not what it would lose" with scenarios {
  with_drive(["b/y"], ["ops: own b/x", "pay: own b", "web: own b"], () => {
    make("teams", ["ops/owned/b/x", "pay/owned/b/z"])
    expect apply() == [
      "disputed  b/ between pay, web",
      "late      web.claims:1: part of b has already moved to pay",
    ]
  })
}

test "there's a late line for each holder, even if the path has left the drive" with scenarios {
  with_drive(["c"], ["web: own b/y", "web: copy b"], () => {
    make("teams", ["ops/owned/b/x", "pay/owned/b/z", "web/owned/b/y"])
    expect apply() == [
      "unclaimed c",
      "late      web.claims:2: part of b has already moved to ops",
      "late      web.claims:2: part of b has already moved to pay",
    ]
  })
}

test "a reference to a moved branch misses only what went elsewhere later" with scenarios {
  with_drive(["b/x", "c"], ["ops: own b", "web: refer b"], () => {
    _ = apply()
    make("drive", ["b/more", "b/new"])
    submit(["ops: own b", "pay: own b/new", "web: refer b"])
    _ = apply()
    expect apply() == ["unclaimed c", "late      web.claims:1: part of b has already moved to pay"]
  })
}

test "a reference to another file of the same name doesn't meet a claim" with scenarios {
  with_drive([], ["web: refer b"], () => {
    (spot, target) = each(("b", "../../ops/owned/b"), ("b/x", "../../../ops/owned/b/x"))
    make("teams", ["ops/owned/b/x", "pay/owned/b/x", "web/references/{spot} -> {target}"])
    expect apply() == ["late      web.claims:1: part of b has already moved to pay"]
  })
}

test "what's saved in an owned folder counts as moved, unless it's only a folder" with scenarios {
  with_drive(["b/x"], ["ops: own b", "web: copy b"], () => {
    _ = apply()
    make("teams", ["ops/owned/b/empty/"])
    expect apply() == []
    make("teams", [each("ops/owned/b/new", "ops/owned/b/link -> gone")])
    expect apply() == ["late      web.claims:1: part of b has already moved to ops"]
  })
}

test "a path that's in the drive again isn't missed" with scenarios {
  with_drive(["b/x"], ["web: {each("own", "copy", "refer")} b"], () => {
    make("teams", ["ops/owned/b/x"])
    expect not apply().any(line => line.starts_with("late"))
  })
}

test "a claim isn't late for what a reference to its branch leads to" with scenarios {
  narrow = each("refer b/d", "refer b/d/x", "copy b/pipe")
  with_drive(["b/d/x"], ["ops: own b", "web: refer b", "web: {narrow}"], () => {
    file_details.make_pipe("drive/b/pipe", 0o644)
    expect apply() == ["move      b/ to ops", "refer     b/ for web"]
    expect apply() == []
  })
}

test "a claim to own or copy is late even if its team has a reference" with scenarios {
  with_drive(["b/x"], ["ops: own b", "web: refer b"], () => {
    _ = apply()
    submit(["web: {each("own", "copy")} b/x"])
    expect apply() == ["late      web.claims:1: b/x has already moved to ops"]
  })
}

test "a release is never late, and nor is the part that it takes out of a claim" with scenarios {
  with_drive(
    [],
    ["web: {each("own", "copy", "release")} .", "web: release {each("b", "b/x")}"],
    () => {
      make("teams", ["ops/owned/b/x"])
      expect apply() == []
    },
  )
}

test "a late team gets its copy at once, and the original once that's given up" with scenarios {
  first: List<Str> = ["ops: own .", "ops: release d", "web: refer b"]
  with_drive(["b/x", "b/y", "c/z", "d"], first, () => {
    expect apply()
      == ["move      b/ to ops", "move      c/ to ops", "refer     b/ for web", "unclaimed d"]

    second = first + ["pay: own b/x", "pay: copy c"]
    still_late = "late      pay.claims:1: b/x has already moved to ops"
    submit(second)
    expect apply_late() == ["copy      c/ to pay", "unclaimed d", still_late]

    submit(second + ["ops: release b/x"])
    expect apply() == ["unclaimed d", still_late]
    expect apply_late() == [
      "hand      b/x from ops to pay",
      "refer     b/x for web",
      "refer     b/y for web",
      "unclaimed d",
    ]
    expect run_command("plan drive claims teams").stdout == "unclaimed d\n"
  })
}

test "claims stay late if they tie, or the holder says nothing" with scenarios {
  submitted: List<Str> = [
    "ops: refer a", "ops: release b", "pay: own a", "pay: own b", "pay: own c", "web: own b",
  ]
  with_drive(["z"], submitted, () => {
    make("teams/ops/owned", ["a/f", "b/f", "c/f"])
    expect apply_late() == [
      "hand      a/ from ops to pay",
      "refer     a/ for ops",
      "unclaimed z",
      "late      pay.claims:2: b has already moved to ops",
      "late      pay.claims:3: c has already moved to ops",
      "late      web.claims:1: b has already moved to ops",
    ]
  })
}

test "a branch that has partly moved is settled in one split" with scenarios {
  submitted: List<Str> = ["ops: release b", "pay: own b/x", "pay: own b/y", "web: copy b"]
  with_drive(["b/y", "b/z"], submitted, () => {
    make("teams/ops/owned", ["b/w", "b/x"])
    expect apply_late() == [
      "move      b/y to pay",
      "hand      b/x from ops to pay",
      "copy      b/ to web",
      "unclaimed b/z",
    ]
  })
}

test "a claim stays late for a file whose path two teams have" with scenarios {
  with_drive(["c"], ["web: refer b"], () => {
    make("teams", ["ops/owned/b/x", "pay/owned/b/x", "pay/owned/b/y"])
    expect apply_late() == [
      "refer     b/y for web",
      "unclaimed c",
      "late      web.claims:1: part of b has already moved to ops",
      "late      web.claims:1: part of b has already moved to pay",
    ]
  })
}
