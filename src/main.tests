// These tests run the real main on a simulated machine.
import server/scenarios { CommandResult, run_command }

const good = "# sent_id = a\n# text = Go\n1\tGo\tgo\tVERB\t_\t_\t0\troot\t_\t_\n\n"
const bad = "\n"

fn with_tool(scene: fn()) {
  scenarios.run(main, autostart: false, files: [("good", good), ("bad", bad)], scene)
}

test "a valid file exits with 0, whether it's named or piped" with scenarios {
  with_tool(() => {
    expect run_command(each("good", "", "-"), input: good)
      == CommandResult { stderr: "1 of 1 sentence passed, 0 mistakes\n" }
  })
}

test "mistakes are reported by file and line, and exit with 1" with scenarios {
  with_tool(() => {
    expect run_command("bad good -", input: bad) == CommandResult {
      exit_code: 1,
      stderr: "bad:1: extra blank line\n<stdin>:1: extra blank line\n1 of 1 sentence passed, 2 mistakes\n",
    }
  })
}

test "an unreadable file exits with 2, and the others are still checked" with scenarios {
  with_tool(() => {
    expect run_command("gone good") == CommandResult {
      exit_code: 2,
      stderr: "conllu: \"gone\": no such file or folder\n1 of 1 sentence passed, 0 mistakes, 1 unreadable file\n",
    }
  })
}

test "help and wrong options" with scenarios {
  with_tool(() => {
    expect run_command("--help").stdout.contains("usage: conllu")
    expect run_command("--nonsense").exit_code == 2
  })
}

test "two files may use the same sent_id" with scenarios {
  with_tool(() => { expect run_command("good good").exit_code == 0 })
}
