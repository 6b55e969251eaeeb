// Runs the real main as a user other than root, on the simulated machine.
import file_details
import io
import unix { FakeProcess }
import server/scenarios { main_host, run_command }
import ./helpers { apply, apply_blocked, make, submit, with_drive }
import ./main

const me = 5
const colleague = 7

fn main_as_me() -> u8 {
  var process = FakeProcess.new()
  process.own_user = me
  with Process = take process { main.main() }
}

fn as_ordinary_user(items: [Str], submitted: [Str], scene: fn()) {
  scenarios.run(main_as_me, autostart: false, () => {
    become(me)
    make("drive", items)
    make("teams", [])
    submit(submitted)
    scene()
  })
}

fn become(user: Int) {
  main_host().edit_disk(disk => { disk.user = user })
}

fn give(path: Str, user: Int, mode: Int? = none) {
  become(0)
  file_details.set_metadata(io.Folder.open_to_edit("."), path, mode: mode, user: user)
  become(me)
}

const sticky = "is another user's, in a sticky folder"

test "another's entry in a sticky folder can't be moved, removed or repointed" with scenarios {
  (item, claimed) = each(("s/x", "s/x"), ("s/x/f", "s/x/f"), ("s/x -> ../f", "f"))
  as_ordinary_user([item, "f", "s/rest"], ["web: own {claimed}"], () => {
    give("drive/s", colleague, 0o1777)
    give("drive/s/x", colleague)
    expect apply_blocked() == ["s/x {sticky}"]
  })
}

test "an entry in a sticky folder can be moved by its owner or the folder's" with scenarios {
  as_ordinary_user(["s/x"], ["web: own s/x"], () => {
    (folder_owner, file_owner) = each((me, colleague), (colleague, me))
    give("drive/s", folder_owner, 0o1777)
    give("drive/s/x", file_owner)
    expect apply() == ["move      s/x to web"]
  })
}

test "root can move another's entry in a sticky folder" with scenarios {
  with_drive(["s/x"], ["web: own s/x"], () => {
    file_details.chmod("drive/s", 0o1777)
    file_details.chown("drive/s", colleague, none)
    file_details.chown("drive/s/x", colleague, none)
    expect apply() == ["move      s/x to web"]
  })
}

test "a sticky folder moves whole, whoever's files are in it" with scenarios {
  as_ordinary_user(["s/x"], ["web: own s"], () => {
    give("drive/s", colleague, 0o1777)
    give("drive/s/x", colleague)
    expect apply() == ["move      s/ to web"]
  })
}

test "another's link can't be repointed in a sticky folder that moves whole" with scenarios {
  as_ordinary_user(["f", "s/x -> ../f"], ["web: own s"], () => {
    give("drive/s", colleague, 0o1777)
    give("drive/s/x", colleague)
    expect apply_blocked() == ["s/x {sticky}"]
  })
}

test "another's link can't be repointed once it's in a team's sticky folder" with scenarios {
  as_ordinary_user(["f", "x -> f"], ["web: own x"], () => {
    make("teams", ["web/owned/"])
    give("teams/web/owned", colleague, 0o1777)
    give("drive/x", colleague)
    expect apply_blocked() == ["web/owned/x (in the teams' folder) {sticky}"]
  })
}

test "another's reference in a sticky folder can't make way for a folder" with scenarios {
  as_ordinary_user(["a/f", "a/g"], ["web: own a/f", "pay: refer a"], () => {
    make("teams", ["pay/references/a -> ../../../drive/a"])
    give("teams/pay/references", colleague, 0o1777)
    give("teams/pay/references/a", colleague)
    expect apply_blocked() == ["pay/references/a (in the teams' folder) {sticky}"]
  })
}

test "another's entry can't be handed over from a sticky folder" with scenarios {
  as_ordinary_user([], ["ops: release s", "web: own s/x"], () => {
    make("teams", ["ops/owned/s/x"])
    give("teams/ops/owned/s", colleague, 0o1777)
    give("teams/ops/owned/s/x", colleague)
    expect apply_blocked("--late") == ["ops/owned/s/x (in the teams' folder) {sticky}"]
  })
}

test "another's index in a sticky folder only blocks the split if it has to change" with scenarios {
  as_ordinary_user(["f"], [], () => {
    io.save("teams/index.txt", "# divide index\n")
    give("teams/index.txt", colleague)
    give("teams", colleague, 0o1777)
    expect run_command("apply drive claims teams --index").exit_code == 0
    submit(["web: own f"])
    expect apply_blocked("--index") == ["index.txt (in the teams' folder) {sticky}"]
  })
}
