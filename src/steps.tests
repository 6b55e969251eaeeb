test "a team only owns what's among its owned files" {
  expect owner_of(Home.owned("web").spot(each("", "f", "a/owned/f")).path) == "web"
  expect owner_of(each("", "owned", "web/copies/f", "web/copies/owned", "web/owned2/f")) is none
}
