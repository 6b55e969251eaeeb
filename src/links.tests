// Divides drives that have links in them, with the real main.
import file_details
import io
import random
import system
import server/scenarios
import ./helpers { apply, apply_blocked, apply_late, contents, make, submit, with_drive }

test "a link is repointed whether it moves, its target does, or both" with scenarios {
  items: List<Str> = [
    "a/f", "a/to_b -> ../b/f", "a/to_c -> ../c/f", "b/f", "c/f", "c/to_a -> ../a/f",
  ]
  with_drive(items, ["web: own a", "pay: own b"], () => {
    expect apply() == [
      "move      a/ to web",
      "move      b/ to pay",
      "repoint   a/to_b from ../b/f to ../../../pay/owned/b/f",
      "repoint   a/to_c from ../c/f to ../../../../drive/c/f",
      "repoint   c/to_a from ../a/f to ../../teams/web/owned/a/f",
      "unclaimed c/",
    ]
    expect contents("drive") == ["c/f", "c/to_a -> ../../teams/web/owned/a/f"]
    expect contents("teams/web/owned/a")
      == ["f", "to_b -> ../../../pay/owned/b/f", "to_c -> ../../../../drive/c/f"]
  })
}

test "a link that the split doesn't cut is left as it was written" with scenarios {
  items: List<Str> = [
    "a/abs -> /tmp/./x", "a/now -> ./v1/", "a/run -> now/f", "a/up -> ../b/", "a/v1/f", "b/",
  ]
  with_drive(items, ["web: own a", "web: own b"], () => {
    expect apply() == ["move      a/ to web", "move      b/ to web"]
    expect contents("teams/web/owned").join(" ") == items.join(" ")
  })
}

test "an absolute link stays absolute, and one out of the drive still gets there" with scenarios {
  with_drive(["a/abs -> /here/drive/a/f", "a/f", "a/out -> ../../notes"], ["web: own a"], () => {
    _ = apply()
    expect contents("teams/web/owned/a")
      == ["abs -> /here/teams/web/owned/a/f", "f", "out -> ../../../../notes"]
  })
}

test "a link through a divided folder follows its file" with scenarios {
  with_drive(["all -> p", "one -> all/g", "p/f", "p/g"], ["web: own .", "pay: own p/g"], () => {
    expect apply().has("partial   all leads to only a part of p/, which is divided")
    expect contents("teams/web/owned") == ["all -> p", "one -> ../../pay/owned/p/g", "p/f"]
  })
}

test "a link to a folder that nobody owns, and that's emptied, leads to a part" with scenarios {
  with_drive(["all -> p", "p/f", "p/g"], ["web: own p/f", "pay: own p/g"], () => {
    _ = apply()
    expect contents("drive") == ["all -> ../teams/pay/owned/p"]
  })
}

test "a broken link is reported, and moves as it is" with scenarios {
  with_drive(["a/old -> ../gone"], ["web: own a"], () => {
    expect apply() == ["move      a/ to web", "broken    a/old already leads nowhere"]
    expect contents("teams") == ["web/owned/a/old -> ../gone"]
  })
}

test "a loop, a link to a broken link and a file named as a folder are reported broken"
    with scenarios {
  with_drive(["b -> gone", "c -> b", "f", "loop -> loop", "slash -> f/"], ["web: own f"], () => {
    expect apply().filter(line => not line.starts_with("unclaimed")) == [
      "move      f to web",
      "broken    b already leads nowhere",
      "broken    c already leads nowhere",
      "broken    loop already leads nowhere",
      "broken    slash already leads nowhere",
    ]
  })
}

test "a link to a link to a divided folder is reported as partial" with scenarios {
  with_drive(["one -> p", "p/f", "p/g", "two -> one"], ["web: own .", "pay: own p/g"], () => {
    expect apply().has("partial   two leads to only a part of p/, which is divided")
  })
}

// Lets the disk follow the links.
fn inode_behind(name: Str) -> Int? {
  found = file_details.metadata(system.any_path("drive/{name}"), true) catch _ { none }
  found?.inode
}

test "the links that are reported are those that the disk finds broken or partial" (seed: u32)
    with scenarios {
  var rng = random.new(seed)
  links: List<Text> = ["0", "1", "2", "3", "4"]
  targets = links + ["p", "p", "p/f", "whole", "gone"]
  items = links.map(link => {
    "{link} -> {targets[rng.below(targets.size)]}{["", "", "/", "/.", "/f"][rng.below(5)]}"
  }) + ["p/f", "p/g", "whole/f"]

  with_drive(items.map(item => item[..]), ["web: own .", "pay: own p/g"], () => {
    expected = links.filter_map(link => {
      inode = inode_behind(link) else return "broken    {link} already leads nowhere"
      if inode_behind("p") != inode { return none }
      "partial   {link} leads to only a part of p/, which is divided"
    })

    expect apply().filter(line => line.words().first() is some("broken" | "partial")) == expected
  })
}

test "a team's link to a disputed file follows it once that's settled" with scenarios {
  with_drive(["a/link -> ../f", "f"], ["web: own a", "web: own f", "pay: own f"], () => {
    _ = apply()
    submit(["web: own a", "pay: own f"])
    expect apply()[1].starts_with("repoint   web/owned/a/link (in the teams' folder) from")
    expect io.read_text("teams/web/owned/a/link") == "f"
  })
}

test "a link that stays with its file is still cut if a link on the way doesn't" with scenarios {
  with_drive(["one -> short/f", "p/f", "short -> p"], ["web: own .", "pay: own short"], () => {
    _ = apply()
    expect contents("teams/web/owned") == ["one -> p/f", "p/f"]
  })
}

test "a handover repoints the links that it would cut, wherever they are" with scenarios {
  with_drive(["l -> ../teams/ops/owned/b/x"], ["ops: release b", "pay: own b"], () => {
    make("teams/ops/owned", ["b/in -> ./x", "b/out -> ../f", "b/x", "f", "l -> b/x"])
    make("teams", ["web/l -> /here/teams/ops/owned/b"])
    expect apply_late()
      .has("repoint   ops/owned/b/out (in the teams' folder) from ../f to ../../../ops/owned/f")
    expect contents("drive") == ["l -> ../teams/pay/owned/b/x"]
    expect contents("teams") == [
      "ops/owned/f",
      "ops/owned/l -> ../../pay/owned/b/x",
      "pay/owned/b/in -> ./x",
      "pay/owned/b/out -> ../../../ops/owned/f",
      "pay/owned/b/x",
      "web/l -> /here/teams/pay/owned/b",
    ]
  })
}

test "a handover repoints a link that only passes through a folder that it empties" with scenarios {
  with_drive([], ["ops: release b", "pay: own b/x"], () => {
    make("teams/ops/owned", ["b/x", "c/", "f", "one -> b/../f", "two -> c/../f"])
    _ = apply_late()
    expect contents("teams/ops/owned") == ["c/", "f", "one -> f", "two -> c/../f"]
  })
}

test "a link to a folder that a handover divides leads to its owner's part" with scenarios {
  (claimed, owner) = each(("release b", "pay"), ("release b/x", "ops"))
  with_drive(
    ["l -> ../teams/ops/owned/b"],
    ["ops: {claimed}", "ops: own b/y", "pay: own b"],
    () => {
      make("teams/ops/owned", ["b/x", "b/y"])
      expect apply_late().has("partial   l leads to only a part of b/, which is divided")
      expect contents("drive") == ["l -> ../teams/{owner}/owned/b"]
    },
  )
}

const unfollowable = "can't be followed by this user"

// Someone reaches the drive as ~/shared, and this user may not enter their home.
fn make_closed_home() {
  make("home", ["shared -> /here/drive"])
  file_details.chmod("home", 0o070)
}

test "a link that this user can't follow blocks a move, but not a copy" with scenarios {
  with_drive(["a/x", "l -> /here/home/shared/a/x"], ["web: own a"], () => {
    make_closed_home()
    expect apply_blocked() == ["l {unfollowable}"]
    submit(["web: copy a", "ops: refer a"])
    expect apply() == ["refer     a/ for ops", "copy      a/ to web", "unclaimed a/", "unclaimed l"]

    file_details.chmod("home", 0o700)
    submit(["web: own a"])
    expect apply().has("repoint   l from /here/home/shared/a/x to /here/teams/web/owned/a/x")
  })
}

test "a link that this user can't follow blocks a handover, as does a link to it" with scenarios {
  with_drive(["m -> ../teams/web/l"], ["ops: release a", "pay: own a"], () => {
    make_closed_home()
    make("teams", [each("ops/owned/a/x", "ops/owned/a/"), "pay/owned/a/", "web/l -> /here/home/f"])
    expect apply_blocked("--late")
      == ["m {unfollowable}", "web/l (in the teams' folder) {unfollowable}"]
  })
}

test "each name of a symbolic link moves by itself, in the first split" with scenarios {
  items: List<Str> = ["brand/logo", "site/logo -> ../brand/logo", "snapshot/"]
  with_drive(items, ["web: own site", "ops: own snapshot", "ops: own brand"], () => {
    file_details.make_hard_link("drive/site/logo", "drive/snapshot/logo")
    expect apply() == [
      "move      brand/ to ops",
      "move      site/ to web",
      "move      snapshot/ to ops",
      "repoint   site/logo from ../brand/logo to ../../../ops/owned/brand/logo",
    ]
    expect contents("teams/ops/owned") == ["brand/logo", "snapshot/logo -> ../brand/logo"]
    expect apply() == []
  })
}

test "each name of a symbolic link is handed over by itself" with scenarios {
  with_drive([], ["ops: release l", "pay: own l", "web: own n"], () => {
    make("teams/ops/owned", ["l -> /tmp"])
    file_details.make_hard_link("teams/ops/owned/l", "teams/ops/owned/m")
    file_details.make_hard_link("teams/ops/owned/l", "drive/n")
    expect apply_late() == ["move      n to web", "hand      l from ops to pay"]
  })
}

test "a link to anything that's missing outside the drive leads to it once it's there"
    with scenarios {
  set_time_limit(120s)
  target = "{each("other", "teams", "teams/art", "teams/ops/owned/b", "teams/web/owned")}/new"
  text = each("../../{target}", "/here/{target}", "../up/{target}", "../next", "../../teams/next")
  items: List<Text> = ["a/l -> {text}", "next -> ../{target}", "up -> .."]
  (asked, place) =
    each(("own", "teams/web/owned"), ("copy", "teams/web/copies"), ("release", "drive"))
  submitted: List<Str> = ["web: {asked} a", "pay: own .", "pay: release a", "ops: release b"]
  with_drive(items.map(item => item[..]), submitted, () => {
    make("teams", ["next -> ../{target}", "ops/owned/b/x"])
    report = if each(true, false) { apply() } else { apply_late() }
    expect report.filter(line => line.starts_with("broken")) == []
    make(".", [target])
    expect io.read_text(system.any_path("{place}/a/l")) == target
  })
}
