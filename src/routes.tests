import io
import system { FakeDisk }
import ./helpers { make }

with Fs, Disk, FileInfo, FileControl = FakeDisk.new()

// Traces a link in /here/drive/a.
fn route_of(text: Str) -> Route? {
  make("drive", ["a/f", "b/c/g", "short -> b/c", "loop -> loop", "to_file -> a/f"])
  make("teams", [])
  make("other", ["v1/h", "alias -> ../drive", "back -> ../drive/a/f", "current -> v1"])
  drive = tree.scan(io.Folder.open_to_read("drive"), "/here/drive")
  teams = tree.scan(io.Folder.open_to_read("teams"), "/here/teams")
  Trees { drive, teams }.trace("/here/drive/a", text)
}

test "every spelling of a file's path leads to it" {
  text =
    each("f", "./f", "../a//f", "/here/drive/a/f", "/../here/other/alias/a/f", "../../other/back")
  expect route_of(text)?.target == "/here/drive/a/f"
}

test "a route has the folders and links on the way, and .. leaves the real folder" {
  expect route_of("../short/../c/g") == Route {
    passed: ["/here/drive", "/here/drive/b", "/here/drive/b/c"],
    stops: ["/here/drive/short", "/here/drive/b/c"],
    target: "/here/drive/b/c/g",
  }
}

test "a link to a link ends there" {
  name = each("drive/to_file", "other/current")
  expect route_of("../../{name}")?.target == "/here/{name}"
}

test "a chain of outside links ends at the first that never leads back through the drive" {
  make("other", [
    "one -> two",
    "two -> current",
    "detour -> ../drive/../other/one",
    "far -> detour",
  ])
  expect route_of("../../other/{each("one", "detour", "far")}")?.target == "/here/other/one"
}

test "a route can go through 40 links, and no more" {
  (top, count) = (each("drive", "other"), each(40, 41))
  chain = List.filled_by(count, at => "{top}/{at + 1} -> {at}") + ["{top}/0/f"]
  make(".", chain.map(item => item[..]))
  expect (route_of("../../{top}/{count}/f") is none) == (count > 40)
}

test "a link that's broken inside the drive has no route" {
  expect route_of(each("gone", "gone/../f", "f/g", "f/..", "../loop/f", "../to_file/g")) is none
}

test "a link to something that's missing elsewhere keeps its address" {
  expect route_of("../../unmounted/x/../y")?.target == "/here/unmounted/x/../y"
}
