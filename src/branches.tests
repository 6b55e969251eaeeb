// The top has a folder with two files in it, and then a file.
const ends: List<Size> = [5, 4, 3, 4, 5]

fn tops_for(letters: Str) -> List<Size> {
  largest_uniform(ends, letters.bytes.map(letter => if letter == '-' {
    none
  } else {
    some(letter)
  }))
}

test "a branch is whole only if all of it has one label" {
  expect tops_for("aaaaa") == [0]
  expect tops_for("aaaab") == [1, 4]
  expect tops_for("aaaba") == [2, 3, 4]
  expect tops_for("aa-aa") == [3, 4]
  expect tops_for("-aaaa") == [1, 4]
  expect tops_for("-----") == []
}
