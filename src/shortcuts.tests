// Divides drives whose links lead to files that only their names guard, with the real main.
import file_details
import io
import server/scenarios
import ./helpers { apply_blocked, make, with_drive }

const gives_away = "would give away a private file"

// Only its owner can follow priv/latest, or list drop to find the name that it leads to.
fn make_private_file(top: Path) {
  make(top, ["drop/k7Qz/pay", "priv/latest -> ../drop/k7Qz"])
  file_details.chmod("{top}/priv", 0o700)
  file_details.chmod("{top}/drop", 0o711)
}

test "a link that would spell out a guarded name blocks the split, once" with scenarios {
  submitted: List<Str> = ["web: {each("own", "copy")} pub", "ops: {each("copy", "release")} pub"]
  with_drive(["pub/l -> ../priv/latest/pay"], submitted, () => {
    make_private_file("drive")
    expect apply_blocked() == ["pub/l {gives_away}"]
  })
}
