// These tests run the real main on a simulated machine.
import io
import server/scenarios { CommandResult, run_command }
import ./helpers { contents, make, submit }

const plan_command = "plan drive claims"

fn with_drive(items: [Str], submitted: [Str], scene: fn()) {
  scenarios.run(main, autostart: false, () => {
    make("drive", items)
    submit(submitted)
    scene()
  })
}

fn printed(lines: [Str]) -> CommandResult {
  CommandResult { stdout: lines.map(line => "{line}\n").join("") }
}

fn refusal(message: Str) -> CommandResult {
  CommandResult { exit_code: 2, stderr: "divide: {message}\n" }
}

test "a plan shows moves, disputes and what's unclaimed, and changes nothing" with scenarios {
  items: List<Str> = ["budget/2026", "misc/party", "site/css/main", "site/index", "site/pay/form"]
  submitted = ["web: own site", "pay: own site/pay", "web: own budget", "pay: own budget"]
  with_drive(items, submitted, () => {
    expect run_command(plan_command) == printed([
      "move      site/css/ to web",
      "move      site/index to web",
      "move      site/pay/ to pay",
      "disputed  budget/ between pay, web",
      "unclaimed misc/",
    ])
    expect contents("drive").join(" ") == items.join(" ")
  })
}

test "a claim covers its branch, and not a name that begins the same" with scenarios {
  with_drive(["a/f", "ab/f"], ["web: own a"], () => {
    expect run_command(plan_command) == printed(["move      a/ to web", "unclaimed ab/"])
  })
}

test "one disputed file keeps its branch from moving whole" with scenarios {
  with_drive(["a/b/f", "a/b/g"], ["web: own .", "pay: own a/b/g", "ops: own a/b/g"], () => {
    expect run_command(plan_command)
      == printed(["move      a/b/f to web", "disputed  a/b/g between ops, pay"])
  })
}

test "claims that can't be read are refused" with scenarios {
  with_drive(["f"], ["web: own f", "web: take f"], () => {
    expect run_command(plan_command)
      == refusal("web.claims:2: a claim begins with own, copy or refer")
    io.save("claims/pay.txt", "own f")
    expect run_command(plan_command)
      == refusal("pay.txt is among the claims, but isn't named TEAM.claims")
    expect run_command("plan drive nowhere") == refusal(`"nowhere": no such file or folder`)
  })
}
