import io
import system { FakeDisk }

test "a file has a claim on each line that isn't blank or a comment" {
  expect parse("web", "\u{feff}own site\r\n\n# a comment\n  copy\tbrand/logo #2.svg \nrefer .") == [
    Claim { team: "web", ask: :to_own, path: "site", line_number: 1 },
    Claim { team: "web", ask: :to_copy, path: "brand/logo #2.svg", line_number: 4 },
    Claim { team: "web", ask: :to_refer, path: "", line_number: 5 },
  ]
}

test "every spelling of a path gives the same claim" {
  path = each("a/b", "a/b/", "./a//b", "a/./b/.", `"a/\x62"`)
  expect parse_line("own {path}") == (:to_own, "a/b")
}

test "a mistake is reported with its line" {
  expect parse("web", "own a\nwant b") fails Unreadable.bad_line("web", 2, :unknown_word)
  expect parse_line(each("own", `own ""`)) fails :no_path
  expect parse_line(`own "a`) fails :bad_quotes
  expect parse_line(each("own /a", "own ..", "own a/../b", `own "\x2e."`)) fails :outside_drive
}

test "any bytes are read or refused" (contents: List<u8>) {
  _ = parse("web", concat(["own ", contents])) catch _ { [] }
}

test "each file in the folder is a team's" with Fs, Disk, FileInfo, FileControl = FakeDisk.new() {
  io.make_folders("claims")
  io.save("claims/web.claims", "own a")
  io.save("claims/data.claims", "own b")
  io.save("claims/.web.claims.swp", "own c")
  expect read_folder("claims").map(each => "{each.team} {each.path}") == ["data b", "web a"]

  io.save("claims/pay.claims.txt", "own d")
  expect read_folder("claims") fails Unreadable.stray_file("pay.claims.txt")
}
