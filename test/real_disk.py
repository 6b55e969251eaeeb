#!/usr/bin/env python3
"""Runs the built program on what the simulated disk can't show."""
import errno
import os
import random
import struct
import subprocess
import tempfile
import time
from pathlib import Path

APPLY = [os.environ["PROGRAM"], "apply", "drive", "claims", "teams"]
TOP = Path.cwd()
USER, GROUP = 2, 8  # The tags of an ACL's named entries.

# Only root can set a Samba ACL.
ACL_KINDS = ["system.posix_acl_access"] + (["security.NTACL"] if os.geteuid() == 0 else [])


def begin(name, **claims):
    for folder in ("drive", "claims", "teams"):
        (TOP / name / folder).mkdir(parents=True)
    os.chdir(TOP / name)
    for team, text in claims.items():
        Path(f"claims/{team}.claims").write_text(text)


def apply(*options, umask=-1):
    command = [*APPLY, *options]
    return subprocess.run(command, check=True, stdout=subprocess.PIPE, text=True, umask=umask).stdout


def awkward_names():
    begin("names", web='own "\\xff\\x0a"')
    os.mkdir(b"drive/\xff\n")
    os.symlink(b"\xff\n", b"drive/\x1b[2J")
    assert apply().splitlines()[::2] == ['move      "\\xff\\x0a/" to web', 'unclaimed "\\x1b[2J"']
    assert os.readlink(b"drive/\x1b[2J") == b"../teams/web/owned/\xff\n"


def links_to_a_process():
    begin("proc", web="own .")
    os.symlink("/dev/stdout", "drive/log")
    os.symlink("/proc/self/mounts", "drive/mtab")
    assert apply() == "move      log to web\nmove      mtab to web\n"


def acl(bits, tag=USER, mask=7, rest=0):
    """Returns an ACL that gives user or group 7 these rights, and all but the owner `rest`."""
    entries = sorted([(1, 7, -1), (tag, bits, 7), (4, rest, -1), (16, mask, -1), (32, rest, -1)])
    return struct.pack("<I", 2) + b"".join(struct.pack("<HHi", *entry) for entry in entries)


def disk_has_access_lists():
    probe = TOP / "probe"
    probe.mkdir()
    try:
        os.setxattr(probe, "system.posix_acl_default", acl(7))
    except OSError as error:
        if error.errno != errno.EOPNOTSUPP:
            raise
        return False
    return True


def access_lists_are_kept():
    begin("acls", web="own hr/a", pay="own hr/b\ncopy hr/a")
    os.makedirs("drive/hr/b")
    Path("drive/hr/a").write_text("a")
    os.setxattr("teams", "system.posix_acl_default", acl(7))  # Nothing may inherit this.
    os.setxattr("drive/hr", "system.posix_acl_access", acl(5))
    os.setxattr("drive/hr", "system.posix_acl_default", acl(4))
    os.setxattr("drive/hr/a", "user.note", b"draft")
    apply()
    for part in ("teams/web/owned/hr", "teams/pay/owned/hr", "teams/pay/copies/hr"):
        assert os.getxattr(part, "system.posix_acl_access") == acl(5)
        assert os.getxattr(part, "system.posix_acl_default") == acl(4)
    assert os.getxattr("teams/pay/copies/hr/a", "user.note") == b"draft"
    for plain in ("teams/pay/copies/hr/a", "teams/pay/copies"):
        assert "system.posix_acl_access" not in os.listxattr(plain)
    Path("teams/pay/copies/later").touch()
    assert os.listxattr("teams/pay/copies/later") == []


def permissions(path):
    found = os.stat(path)
    attributes = {name: os.getxattr(path, name) for name in os.listxattr(path)}
    return found.st_mode, found.st_uid, found.st_gid, attributes


def access_lists_of_generated_drives():
    """Whatever the umask, and whatever TEAMS would hand down, a team's folder is plain 0755, and
    all that the team gets has just its original's permissions."""
    folders, files = [".", "a", "a/b"], ["a/f", "a/b/g", "a/b/h"]
    for seed in range(40):
        rng = random.Random(seed)
        begin(f"inherit{seed}", web="own a/b/g", pay="copy .", ops="refer .")
        os.makedirs("drive/a/b")
        for path in files:
            Path("drive", path).touch()
        for path in ["teams"] + [f"drive/{path}" for path in folders + files]:
            os.chmod(path, rng.choice([0o755, 0o2770, 0o1777]) if os.path.isdir(path) else 0o640)
            for kind in ["access", "default"] if os.path.isdir(path) else ["access"]:
                if rng.random() < 0.5:
                    os.setxattr(path, f"system.posix_acl_{kind}", acl(rng.randrange(8)))

        originals = {path: permissions(f"drive/{path}") for path in folders + files}
        apply(umask=rng.randrange(0o100))
        for team in ("web", "pay", "ops"):
            mode, _, _, attributes = permissions(f"teams/{team}")
            assert (mode & 0o7777, attributes) == (0o755, {}), (seed, team)
        given = {
            "web/owned": folders + ["a/b/g"], "pay/copies": originals, "ops/references": folders,
        }
        for home, paths in given.items():
            for path in paths:
                assert permissions(f"teams/{home}/{path}") == originals[path], (seed, home, path)


def access_lists_changed_between_splits():
    cases = [  # The ACL of the drive's folder, that of the team's, and the exit code.
        (acl(5), acl(5), 0),
        (acl(5), acl(0), 0),
        (acl(0), acl(5, mask=2), 0),
        (acl(5, GROUP), acl(7, GROUP), 0),
        (acl(0), acl(5), 1),
        (acl(4), acl(5), 1),
        (acl(5, mask=4), acl(5), 1),
        (acl(5), acl(5, GROUP), 1),
        (acl(0, GROUP, rest=5), acl(5, GROUP, rest=5), 1),
        (acl(0, rest=5), acl(0, mask=0, rest=5), 1),
    ]
    for number, (original, part, exit_code) in enumerate(cases):
        begin(f"acls{number}", web="own hr/policy")
        os.makedirs("drive/hr/policy")
        Path("drive/hr/pay").touch()
        apply()
        os.setxattr("drive/hr", "system.posix_acl_access", original)
        os.setxattr("teams/web/owned/hr", "system.posix_acl_access", part)
        Path("claims/web.claims").write_text("own hr")
        assert subprocess.run(APPLY, capture_output=True).returncode == exit_code, number
        assert os.path.exists("drive/hr/pay") == (exit_code == 1)


def access_list_above_the_drive(kind):
    # A script's own folder is private, which would guard the teams' folder too.
    with tempfile.TemporaryDirectory(dir="/tmp") as public:
        os.chmod(public, 0o755)
        begin(public, web="own f")
        os.makedirs("dept/shared")
        Path("dept/shared/f").touch()
        os.rmdir("drive")
        os.symlink("dept/shared", "drive")  # It's the real folders above it that count.
        os.setxattr("dept", kind, acl(0, rest=5))
        assert subprocess.run(APPLY, capture_output=True).returncode == 1
        os.setxattr("teams", kind, acl(0, rest=5))
        apply()
        assert os.listdir("dept/shared") == []


def access_lists_and_the_index(kind):
    """A folder that's closed to one user is only listed once the index is closed to them too."""
    begin(f"index-{kind}", web="own .")
    os.mkdir("drive/hr")
    for path in ("drive/hr/smith", "drive/menu"):
        Path(path).touch()
    os.chmod("drive", 0o755)
    os.setxattr("teams", "system.posix_acl_default", acl(7))  # The index may not inherit this.
    os.setxattr("drive/hr", kind, acl(0, rest=5))
    index = Path("teams/index.txt")
    apply("--index")
    assert index.read_text() == "# divide index\nmenu\tweb\n" and os.listxattr(index) == []

    os.setxattr("drive", kind, acl(0, rest=5))
    apply("--index")
    assert index.read_text() == "# divide index\nhr/smith\tweb\nmenu\tweb\n"
    assert index.stat().st_mode & 0o7777 == 0o644
    assert struct.pack("<HHi", USER, 0, 7) in os.getxattr(index, kind)


def access_list_that_closes_the_index(kind):
    begin(f"closing-{kind}")
    replaced = "index     0 listed in index.txt\n"
    os.chmod("drive", 0o755)
    assert apply("--index") == replaced
    os.setxattr("drive", kind, acl(0, rest=5))
    assert [apply("--index"), apply("--index")] == [replaced, ""]
    os.setxattr("teams/index.txt", kind, acl(4, rest=4))
    assert [apply("--index"), apply("--index")] == [replaced, ""]

    os.chmod("teams/index.txt", 0o600)
    os.setxattr("drive", kind, acl(0, GROUP, rest=5))
    assert apply("--index") == ""


def access_list_that_guards_a_name(kind):
    """One user may enter drop, but not list it."""
    begin(f"guarded-{kind}", web="own l")
    os.makedirs("drive/drop/k7Qz/pay")
    os.mkdir("drive/priv", 0o700)
    os.symlink("../drop/k7Qz", "drive/priv/latest")
    os.symlink("priv/latest/pay", "drive/l")
    os.setxattr("drive/drop", kind, acl(1, rest=5))
    outcome = subprocess.run(APPLY, capture_output=True, text=True)
    assert outcome.returncode == 1, outcome
    assert outcome.stdout.endswith("blocked   l would give away a private file\n")
    os.removexattr("drive/drop", kind)
    apply()


def sparse_file():
    begin("sparse", web="copy disk.img")
    with open("drive/disk.img", "wb") as file:
        file.seek(1 << 27)
        file.write(b"middle")
        file.truncate(1 << 28)
    apply()
    subprocess.run(["cmp", "drive/disk.img", "teams/web/copies/disk.img"], check=True)
    assert os.stat("teams/web/copies/disk.img").st_blocks * 512 < 1 << 23


def path_beyond_the_kernels_limit():
    names = ["d" * 200] * 30
    begin("deep", web="own .", pay="copy .\nown " + "/".join(names) + "/g")
    os.chdir("drive")
    for name in names:
        os.mkdir(name)
        os.chdir(name)
    Path("f").write_text("f")
    Path("g").write_text("g")
    os.chdir(TOP / "deep")
    apply()
    assert os.listdir("drive") == []
    for home, name in (("web/owned", "f"), ("pay/owned", "g"), ("pay/copies", "f")):
        os.chdir(TOP / "deep/teams" / home)
        for folder in names:
            os.chdir(folder)
        assert os.listdir() == [name] and Path(name).read_text() == name


def plan_promptly():
    """These plans take well under a second."""
    command = [APPLY[0], "plan", *APPLY[2:]]
    return subprocess.run(command, check=True, capture_output=True, text=True, timeout=20).stdout


def repeated_claims():
    # A team that lists the folder of each of its files writes claims like these.
    begin("repeated", web="own .\n" * 20_000 + "".join(f"own {i}\n" for i in range(300)))
    for i in range(300):
        os.mkdir(f"drive/{i}")
    assert len(plan_promptly().splitlines()) == 300


def many_claims():
    """However 60,000 claims are spread over teams, words and paths, they're settled promptly."""
    begin("many")
    paths = ["."] + [f"{i}" for i in range(20)] + [f"{i % 20}/{i}" for i in range(2000)]
    for path in paths[1:]:
        os.mkdir(f"drive/{path}")
        os.makedirs(f"teams/old/owned/{path}")
        Path(f"teams/old/owned/{path}/moved").touch()  # Each claim is tried on these too.
    for seed in range(12):
        rng = random.Random(seed)
        words = rng.sample(["own", "copy", "refer"], rng.randint(1, 3))
        favorites = paths[:rng.choice([1, 21, len(paths)])]
        for team in ("web", "pay", "ops"):
            claimed = rng.choices(favorites, k=19_000) + rng.sample(paths, 1000)
            lines = [f"{rng.choice(words)} {path}\n" for path in claimed]
            Path(f"claims/{team}.claims").write_text("".join(lines))
        plan_promptly()


def large_drive_with_a_kill():
    folders, files = 300, 100
    begin("large", web="own .", pay="".join(f"own {i}/0\n" for i in range(folders)), ops="refer .")
    for i in range(folders):
        os.mkdir(f"drive/{i}")
        for j in range(files):
            Path(f"drive/{i}/{j}").write_text(f"{i}/{j}")
        os.symlink("0", f"drive/{i}/link")

    with subprocess.Popen(APPLY, stdout=subprocess.DEVNULL) as first:
        while first.poll() is None and not os.path.exists("teams/web/owned/0/1"):
            time.sleep(0.001)
        first.kill()
    apply()

    assert os.listdir("drive") == [] and sorted(os.listdir("teams")) == ["ops", "pay", "web"]
    for i in range(folders):
        assert Path(f"teams/web/owned/{i}/link").read_text() == f"{i}/0"
        assert os.listdir(f"teams/pay/owned/{i}") == ["0"]
        for j in range(files):
            assert Path(f"teams/ops/references/{i}/{j}").read_text() == f"{i}/{j}"


def large_handover_with_a_kill():
    folders, files = 100, 100
    kept = "".join(f"own {i}/0\n" for i in range(folders))
    begin("handover", web=f"release .\n{kept}", pay="own .")
    os.makedirs("teams/ops/references")
    for i in range(folders):
        os.makedirs(f"teams/web/owned/{i}")
        for j in range(files):
            Path(f"teams/web/owned/{i}/{j}").write_text(f"{i}/{j}")
        os.symlink("0", f"teams/web/owned/{i}/link")
        os.symlink(f"../../web/owned/{i}", f"teams/ops/references/{i}")

    with subprocess.Popen([*APPLY, "--late"], stdout=subprocess.DEVNULL) as first:
        while first.poll() is None and not os.path.exists("teams/pay/owned/0/1"):
            time.sleep(0.001)
        first.kill()
    apply()

    for i in range(folders):
        assert Path(f"teams/pay/owned/{i}/link").read_text() == f"{i}/0"
        assert os.listdir(f"teams/web/owned/{i}") == ["0"]
        for j in range(files):
            assert Path(f"teams/ops/references/{i}/{j}").read_text() == f"{i}/{j}"


def index_read_while_it_is_replaced():
    begin("index", web="own .")
    names = [f"{i:0200}" for i in range(20_000)]
    for name in names:
        Path("drive", name).touch()
    index, old = Path("teams/index.txt"), "# divide index\n"
    new = old + "".join(f"{name}\tweb\n" for name in names)
    index.write_text(old)
    runs = [subprocess.Popen([*APPLY, "--index"], stdout=subprocess.DEVNULL) for _ in range(2)]
    seen = {old}
    while any(run.poll() is None for run in runs):
        seen.add(index.read_text())
    assert [run.returncode for run in runs] == [0, 0]
    assert seen <= {old, new} and index.read_text() == new


awkward_names()
links_to_a_process()
sparse_file()
path_beyond_the_kernels_limit()
many_claims()
repeated_claims()
large_drive_with_a_kill()
large_handover_with_a_kill()
index_read_while_it_is_replaced()

if disk_has_access_lists():
    access_lists_are_kept()
    access_lists_of_generated_drives()
    access_lists_changed_between_splits()
    for acl_kind in ACL_KINDS:
        access_list_above_the_drive(acl_kind)
        access_lists_and_the_index(acl_kind)
        access_list_that_closes_the_index(acl_kind)
        access_list_that_guards_a_name(acl_kind)
else:
    print("this disk has no ACLs")
