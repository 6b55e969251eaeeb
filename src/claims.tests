import io
import system { FakeDisk }
import server/scenarios { run_command }
import ./helpers { apply, with_drive }

test "a file has a claim on each line that isn't blank or a comment" {
  expect parse("web", "\u{feff}own site\r\n\n# a comment\n  copy\tbrand/logo #2.svg \nrefer .") == [
    Claim { team: "web", ask: :to_own, path: "site", line_number: 1 },
    Claim { team: "web", ask: :to_copy, path: "brand/logo #2.svg", line_number: 4 },
    Claim { team: "web", ask: :to_refer, path: "", line_number: 5 },
  ]
}

table Ending | text: Str {
  lf         | "\n"
  cr_lf      | "\r\n"
  cr         | "\r"
}

table Content | text: Str {
  blank       | " "
  comment     | "# own b"
  asking      | "own a"
}

test "however its lines end, every claim is read, with its line's number" (
  lines: List<(Content, Ending)>,
) {
  var written = "", expected = List<Claim>()
  for index, (content, ending) in lines {
    written.add("{content.text}{ending.text}")
    if content is :asking {
      expected.push(Claim { team: "web", ask: :to_own, path: "a", line_number: index + 1 })
    }
  }

  expect parse("web", written) == expected
}

test "every spelling of a path gives the same claim" {
  path = each("a/b", "a/b/", "./a//b", "a/./b/.", `"a/\x62"`)
  expect parse_line("own {path}") == (:to_own, "a/b")
}

test "a mistake is reported with its line" {
  expect parse("web", "own a\nwant b") fails Unreadable.bad_line("web", 2, :unknown_word)
  expect parse_line(each("own", `own ""`)) fails :no_path
  expect parse_line(`own "a`) fails :bad_quotes
  expect parse_line(each("own /a", "own ..", "own a/../b", `own "\x2e."`)) fails :outside_drive
}

test "any bytes are read or refused" (contents: List<u8>) {
  _ = parse("web", concat(["own ", contents])) catch _ { [] }
}

test "each file in the folder is a team's" with Fs, Disk, FileInfo, FileControl = FakeDisk.new() {
  io.make_folders("claims")
  io.save("claims/web.claims", "own a")
  io.save("claims/data.claims", "own b")
  io.save("claims/.web.claims.swp", "own c")
  expect read_folder("claims").map(each => "{each.team} {each.path}") == ["data b", "web a"]

  io.save("claims/pay.claims.txt", "own d")
  expect read_folder("claims") fails Unreadable.stray_file("pay.claims.txt")
}

test "a comment that ends in CR alone doesn't hide the claims after it" with scenarios {
  with_drive(["pay/x", "y"], ["ops: own ."], () => {
    io.save("claims/pay.claims", "# pay team\rown pay\r")
    expect apply() == ["move      pay/ to pay", "move      y to ops"]
  })
}

test "CR alone counts in line numbers, and CR LF counts once" with scenarios {
  with_drive(["pay/x", "y"], [], () => {
    io.save("claims/pay.claims", "# pay team\r\nown pay\r\rown typo\n")
    outcome = run_command("plan drive claims teams")
    expect outcome.exit_code == 1
      and outcome.stdout.lines() == [
        "move      pay/ to pay",
        "unclaimed y",
        "blocked   pay.claims:4: typo isn't in the drive",
      ]
  })
}

test "a name with a CR in it can be claimed by an escape" with scenarios {
  with_drive(["a\rb", "y"], [], () => {
    io.save("claims/pay.claims", "own \"a\\x0db\"\rcopy y\r")
    expect apply() == [`move      "a\x0db" to pay`, "copy      y to pay", "unclaimed y"]
  })
}
