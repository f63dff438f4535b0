// These tests run the real main on a simulated machine.
import server/scenarios { CommandResult, run_command }

const one_section = "goals: a\nbook: B\nsection: 1\npages: 5\nteaches: a\n"

fn with_tool(scene: fn()) {
  scenarios.run(main, autostart: false, files: [("books.txt", one_section)], scene)
}

fn refusal(message: Str) -> CommandResult {
  CommandResult { exit_code: 2, stderr: "reading-path: {message}\n" }
}

test "reads a file or standard input" with scenarios {
  with_tool(() => {
    expect run_command("books.txt") == CommandResult {}
    expect run_command("-", input: one_section) == run_command("books.txt")
  })
}

test "bad input prints one line and exits with 2" with scenarios {
  with_tool(() => {
    expect run_command("x") == refusal("\"x\": no such file or folder")
    expect run_command("-", input: "goals: a\n\npages: 3")
      == refusal("line 3: this line needs a section: line above it")
    expect run_command("-", input: "")
      == refusal("there are no goals, so add a line such as \"goals: spectral theorem\"")
  })
}

test "a goal that's out of reach is named, and the exit code is 1" with scenarios {
  with_tool(() => {
    expect run_command("-", input: one_section + "goals: z") == CommandResult {
      exit_code: 1,
      stdout: "Out of reach\n  z (a goal): no section teaches it\n",
    }
  })
}
