import system

test "only a name that needs quotes gets them" {
  expect show("") == "."
  expect show("policy/Café menu.odt") == "policy/Café menu.odt"
  expect show("ends ") == `"ends "`
  expect show("two\nlines") == `"two\x0alines"`
  expect show(`a"b\c`) == `"a\"b\\c"`
  expect show(system.decode_file_name([0xff, 'a'])) == `"\xffa"`
}

test "a broken quotation is refused" {
  expect unquote(each(`"`, `"a`, `"a"b"`, `"\n"`, `"\x1"`, `"\xzz"`, `"a\"`)) is none
}

test "any name reads back as it was shown" (bytes: List<u8>) {
  name = system.decode_file_name(bytes + ['a'])
  expect unquote(show(name)) == name
  expect not show(name).chars.any(char => char.is_unsafe_to_print())
}

test "a relative path climbs only as far as it has to" {
  expect relative("/a/b", "/a/b") == "." and relative("/", "/a") == "a"
  expect relative("/a/b", "/a/bc/d") == "../bc/d" and relative("/a/b", "/") == "../.."
}
