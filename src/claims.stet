// Reads the claims that the teams submit.
import io
import ./names

pub type Team = Text

// What a claim asks for. If a team asks twice for one path, the stronger claim counts.
pub table Ask | word: Str | strength: Int {
  to_own      | "own"     | 3
  to_copy     | "copy"    | 2
  to_refer    | "refer"   | 1
  to_release  | "release" | 0
}

pub data Claim { team: Team, ask: Ask, path: Text, line_number: Size }

pub table Mistake | message: Str {
  unknown_word    | "a claim begins with own, copy, refer or release"
  no_path         | "the path is missing (write . for the whole drive)"
  bad_quotes      | `a quoted path ends with a quote, and its only escapes are \", \\ and \xNN`
  outside_drive   | "a path starts from the top of the drive, and has no .. in it"
}

pub type Unreadable = bad_line(team: Team, line_number: Size, Mistake) | stray_file(name: Text)

const extension = ".claims"
const blanks = ascii_set(" \t")
const byte_order_mark = "\u{feff}"

// Returns a claim's place as an editor would, such as web.claims:3.
pub fn source(team: Str, line_number: Size) -> Text {
  "{names.show("{team}{extension}")}:{line_number}"
}

// A misnamed file is refused, because skipping it would give its team's files to others.
pub fn read_folder(folder: Path) -> List<Claim> {
  var found = List<Claim>()
  for name in io.list_names(folder) {
    if name.starts_with(".") { continue }
    team = name.strip_suffix(extension) else fail Unreadable.stray_file(name)
    found.append(parse(team, io.read("{folder}/{name}")))
  }

  found
}

pub fn parse(team: Str, contents: [u8]) -> List<Claim> {
  var found = List<Claim>()
  text = with_lf_endings(contents.strip_prefix(byte_order_mark) else contents)
  for index, untrimmed in text.split('\n').list() {
    line = untrimmed.trim()
    if line.is_empty() or line.starts_with("#") { continue }
    line_number = index + 1
    (ask, path) = parse_line(line) catch mistake {
      fail Unreadable.bad_line(team, line_number, mistake)
    }

    found.push(Claim { team, ask, path, line_number })
  }

  found
}

fn with_lf_endings(text: [u8]) -> List<u8> { text.replace("\r\n", "\n").replace("\r", "\n") }

fn parse_line(line: [u8]) -> (Ask, Text) {
  gap = line.find_in(blanks) else line.size
  ask = Ask.all.first_where(each => each.word.bytes == line[..gap]) else fail Mistake.unknown_word
  written = names.unquote(line[gap..].trim()) else fail Mistake.bad_quotes
  if written.is_empty() { fail Mistake.no_path }

  // One path has one spelling, so that `a/./b/` is no more specific than `a/b`.
  parts = names.parts(written)
  if written.starts_with("/") or parts.has("..") { fail Mistake.outside_drive }
  (ask, parts.join("/"))
}
