#!/usr/bin/env python3
"""Runs the built program among other people's files, with none of root's privileges.

It takes root to give the files their owners. The program then keeps this user ID, but has no
capabilities, so the kernel checks it as it does any ordinary user.
"""
import ctypes
import os
import random
import shutil
import subprocess
import sys
from collections import Counter
from contextlib import contextmanager
from pathlib import Path

TOP = Path.cwd()
ME, COLLEAGUE = os.geteuid(), 7
PR_SET_SECUREBITS, SECBIT_NOROOT = 28, 1


def drop_privileges():
    """The next program that this process runs gets no capabilities for being root's."""
    ctypes.CDLL(None).prctl(PR_SET_SECUREBITS, SECBIT_NOROOT, 0, 0, 0)


def unprivileged(*command):
    return subprocess.run(command, preexec_fn=drop_privileges, capture_output=True, text=True)


def command_line(command, *options):
    return [os.environ["PROGRAM"], command, "drive", "claims", "teams", *options]


def divide(command, *options):
    return unprivileged(*command_line(command, *options))


def divide_as_root(command):
    return subprocess.run(command_line(command), capture_output=True, text=True)


def can_run():
    Path("probe").touch(0o600)
    try:
        os.chown("probe", COLLEAGUE, -1)
    except OSError:
        return False
    return unprivileged("cat", "probe").returncode != 0


def begin(name):
    for folder in ("drive", "claims", "teams"):
        (TOP / name / folder).mkdir(parents=True)
    os.chdir(TOP / name)


def below(*tops):
    walks = (step for top in tops for step in os.walk(top))
    return sorted(f"{folder}/{name}" for folder, folders, files in walks for name in folders + files)


def sticky_folder():
    begin("sticky")
    os.mkdir("drive/drop")
    os.chmod("drive/drop", 0o1777)
    for name in ("mine", "theirs", "unclaimed"):
        Path("drive/drop", name).touch()
    for path in ("drive/drop", "drive/drop/theirs"):
        os.chown(path, COLLEAGUE, -1)
    Path("claims/web.claims").write_text("own drop/mine\nown drop/theirs")

    before = below("drive", "teams")
    for command in ("plan", "apply"):
        outcome = divide(command)
        assert outcome.returncode == 1 and below("drive", "teams") == before, outcome
        assert outcome.stdout.endswith("drop/theirs is another user's, in a sticky folder\n")

    divide_as_root("apply").check_returncode()
    assert os.listdir("drive/drop") == ["unclaimed"]


def folder_closed_to_its_owner():
    begin("closed")
    os.mkdir("drive/odd")
    Path("drive/odd/f").touch()
    os.chown("drive/odd", COLLEAGUE, -1)
    os.chmod("drive/odd", 0o077)
    Path("claims/web.claims").write_text("own odd/f")
    assert divide("apply").returncode == 0
    assert os.stat("teams/web/owned/odd").st_mode & 0o777 == 0o577


def team_folder_that_cannot_be_entered():
    begin("no_entry")
    os.makedirs("teams/web/owned", 0o600)
    Path("drive/f").touch()
    Path("claims/web.claims").write_text("own f")
    before = below("drive", "teams")
    outcome = divide("apply")
    assert outcome.returncode == 1 and below("drive", "teams") == before, outcome


@contextmanager
def immutable(paths):
    """Sets the flag for a while. Gives false if this machine or its disk doesn't allow that."""
    if not paths or not shutil.which("chattr"):
        yield False
        return
    try:
        yield subprocess.run(["chattr", "-f", "+i", *paths]).returncode == 0
    finally:
        # They may have moved with a folder.
        subprocess.run(["chattr", "-Rf", "-i", "drive", "teams"])


def immutable_file():
    begin("immutable")
    for name in "abc":
        Path("drive", name).touch()
    Path("claims/web.claims").write_text("own a\nown b\nown c")
    before = below("drive", "teams")
    with immutable(["drive/b"]) as is_set:
        if not is_set:
            return print("files can't be made immutable here")
        for command in ("plan", "apply"):
            for outcome in (divide_as_root(command), divide(command)):
                assert outcome.returncode == 1 and below("drive", "teams") == before, outcome
                assert outcome.stdout.endswith("blocked   b is immutable, and can't be moved\n")

    os.chmod("drive/b", 0o444)  # That's no obstacle.
    assert divide("apply").returncode == 0 and os.listdir("drive") == []


def index_that_cannot_be_written():
    begin("index")
    Path("drive/f").touch()
    os.chmod("teams", 0o555)
    assert divide("apply", "--index").returncode == 1
    os.chmod("teams", 0o755)
    assert divide("apply", "--index").returncode == 0

    Path("claims/web.claims").write_text("own f")
    with immutable(["teams/index.txt"]) as is_set:
        if is_set:
            outcome = divide("apply", "--index")
            assert outcome.returncode == 1 and "is immutable" in outcome.stdout, outcome


def fill(rng, folder, depth):
    for name in rng.sample("abc", rng.randint(0 if depth else 2, 3)):
        path = f"{folder}/{name}"
        if depth < 2 and rng.random() < 0.6:
            os.mkdir(path)
            fill(rng, path, depth + 1)
        elif rng.random() < 0.4:
            os.symlink("../" * depth + rng.choice("abc"), path)
        else:
            Path(path).touch()


def share_out(rng, paths):
    for path in paths:
        owner = rng.choice([ME, COLLEAGUE])
        os.lchown(path, owner, -1)
        if os.path.isdir(path) and not os.path.islink(path):
            os.chmod(path, rng.choice([0o777] * 4 + [0o1777] * 4 + [0o755, 0o577, 0o677, 0o077]))


def generated_drives(immutable_count, options=()):
    """A split either finishes, or stops before it has changed anything."""
    exit_codes = Counter()
    for seed in range(150):
        rng = random.Random(seed)
        begin(f"generated{immutable_count}{''.join(options)}-{seed}")
        fill(rng, "drive", 0)
        share_out(rng, below("drive"))
        for _ in range(2):
            paths = ["."] + [path.removeprefix("drive/") for path in below("drive")]
            for team in ("web", "pay"):
                words = rng.choices(["own", "own", "copy", "refer"], k=2)
                lines = [f"{word} {rng.choice(paths)}\n" for word in words]
                Path(f"claims/{team}.claims").write_text("".join(lines))

            before = below("drive", "teams")
            flaggable = [path for path in before if not os.path.islink(path)]
            with immutable(rng.sample(flaggable, min(immutable_count, len(flaggable)))):
                outcome = divide("apply", *options)
            exit_codes[outcome.returncode] += 1
            if outcome.returncode != 0:
                assert outcome.returncode in (1, 2), (seed, outcome)
                assert below("drive", "teams") == before, (seed, outcome)
            share_out(rng, [path for path in below("teams") if rng.random() < 0.2])
    assert exit_codes[0] > 50 and exit_codes[1] > 20, exit_codes


def any_link_text(rng, number):
    """Returns a way to one of two files, or to an earlier link, that may pass a closed folder."""
    way = rng.choice(["drive"] * 4 + ["home/shared", "home/../drive", "drive/empty/..", "way"])
    return f"../{way}/{rng.choice(['a/x', 'y', 'empty/gone', *map(str, range(number))])}"


def read_through(link):
    return Path(link).read_text() if os.path.isfile(link) else None


def generated_links():
    """A move is blocked by just the links that the kernel won't follow, and else none is cut."""
    exit_codes = Counter()
    for seed in range(100):
        rng = random.Random(seed)
        begin(f"links-{seed}")
        for folder in ("drive/a", "drive/empty", "home"):
            os.mkdir(folder)
        for path in ("drive/a/x", "drive/y"):
            Path(path).write_text(path)
        os.symlink("../drive", "home/shared")
        os.symlink(rng.choice(["drive", "home/shared"]), "way")
        links = {f"drive/{number}": f"{number}" for number in range(3)}
        links["teams/3"] = "3 (in the teams' folder)"
        for number, link in enumerate(links):
            os.symlink(any_link_text(rng, number), link)
        for folder, closed in (("home", 0o700), ("drive/empty", 0o744)):
            os.chown(folder, COLLEAGUE, -1)
            os.chmod(folder, rng.choice([closed, 0o755]))
        Path("claims/web.claims").write_text("own a")

        readings = [read_through(link) for link in links]
        expected = [
            f"blocked   {name} can't be followed by this user"
            for link, name in links.items()
            if "denied" in unprivileged("env", "LC_ALL=C", "stat", "-L", link).stderr
        ]
        outcome = divide("apply")
        exit_codes[outcome.returncode] += 1
        blocked = [line for line in outcome.stdout.splitlines() if line.startswith("blocked")]
        assert (outcome.returncode, blocked) == (1 if expected else 0, expected), (seed, outcome)
        if expected:
            assert os.path.exists("drive/a/x")
            divide_as_root("apply").check_returncode()
        assert [read_through(link) for link in links] == readings, seed
    assert exit_codes[0] > 20 and exit_codes[1] > 20, exit_codes


if not can_run():
    Path(os.environ["SKIP_FILE"]).write_text("it takes root to give files to another user")
    sys.exit()

sticky_folder()
folder_closed_to_its_owner()
team_folder_that_cannot_be_entered()
immutable_file()
index_that_cannot_be_written()
generated_drives(immutable_count=0)
generated_drives(immutable_count=1)
generated_drives(immutable_count=1, options=["--index"])
generated_links()
