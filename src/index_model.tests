// Leaves an index of generated drives with the real main, and compares it with a slow model of what
// it should list, and for whom. The model calls nothing of the program's.
import file_details
import random
import unix
import server/scenarios { main_host, run_command }
import ./helpers { with_drive }
import ./inventory { any_late_wishes, save_more, take_stock }
import ./model { read_through, submit_wishes }
import ./readers

// Returns the lines that the index should have, going by what's on the disk now.
fn expected_index(fresh: unix.Metadata) -> List<Text> {
  var owned = List<(List<Text>, Text)>()
  for item in take_stock() {
    team = (item.holder else continue).name
    if not item.is_folder and readers.is_plain_to_readers_of(fresh, team, item.path) {
      owned.push((item.path.split('/').map(name => Text(name)), team))
    }
  }

  owned.sorted().map(((names, team)) => "{names.join("/")}\t{team}\n")
}

fn index_and_compare(options: Str) {
  before = read_through("teams/index.txt")
  earlier = file_details.metadata("teams/index.txt", false)
  planned = run_command("plan drive claims teams {options}")
  expect read_through("teams/index.txt") == before
  expect run_command("apply drive claims teams {options}") == planned
  after = read_through("teams/index.txt")
  if planned.stdout.contains("blocked") {
    expect planned.exit_code == 1 and after == before
    return
  }

  top = helpers.metadata("drive")
  fresh = unix.Metadata { ..top, kind: :file, mode: (top.mode & 0o044) | 0o600, user: 0 }
  is_kept =
    after == before and earlier is some(old_one) and not readers.has_more_readers(old_one, fresh)
  (found, due) =
    (helpers.metadata("teams/index.txt"), if is_kept { earlier else fresh } else { fresh })
  expect (found.mode, found.user, found.group) == (due.mode, due.user, due.group)

  lines = expected_index(fresh)
  expect planned.exit_code == 0 and after == "# divide index\n{lines.join("")}"
  expect planned.stdout.lines().filter(line => line.starts_with("index")).join("\n")
    == (if is_kept { "" } else { "index     {lines.size} listed in index.txt" })
  expect not run_command("apply drive claims teams {options}").stdout.contains("index")
}

test "the index lists just what teams own and its readers could find" (seed: u32) with scenarios {
  set_time_limit(120s)
  var rng = random.new(seed)
  with_drive(model.any_items(edit rng).map(item => item[..]), [], () => {
    main_host().edit_disk(disk => { disk.ignores_modes = true })
    for round in 0..3 {
      if rng.below(3) == 0 { readers.vary_permissions(edit rng) }
      submit_wishes(any_late_wishes(edit rng, take_stock()))
      index_and_compare(if rng.below(3) == 0 { "--index" } else { "--index --late" })
      save_more(edit rng, round)
    }
  })
}

test "however permissions change, the index has no reader that a new one wouldn't" (seed: u32)
    with scenarios {
  set_time_limit(120s)
  var rng = random.new(seed)
  with_drive(["a"], ["ops: own a"], () => {
    main_host().edit_disk(disk => { disk.ignores_modes = true })
    for _ in 0..6 {
      index_and_compare("--index")
      readers.vary_permissions(edit rng)
    }
  })
}
