// Runs the real main on a simulated machine. These tests cover its input, options and errors. Those
// of each other group of rules have a file in command/.
import server/scenarios { CommandResult, run_command, write_file }

pub const one_section = "goals: a\nbook: B\nsection: 1\npages: 5\nteaches: a\n"

pub fn with_tool(scene: fn()) {
  scenarios.run(main, autostart: false, files: [("books.txt", one_section)], scene)
}

pub fn refusal(message: Str) -> CommandResult {
  CommandResult { exit_code: 2, stderr: "reading-path: {message}\n" }
}

pub fn warning(message: Str) -> Text { "reading-path: warning: {message}\n" }

test "reads a file or standard input" with scenarios {
  with_tool(() => {
    expect run_command("books.txt").stdout.contains("1. B: 1 (5 pages)")
    expect run_command("-", input: one_section) == run_command("books.txt")
  })
}

test "reads a file from Windows, with comments, and with brackets, colons and # in its names"
    with scenarios {
  lines = """
    # For the seminar
    goals: (p,q)-forms, #P-hardness
    book: Notes
      section: Week 1: Intervals
        pages: 2
        teaches: [0,1), counting
      # The next one is long.
      section: Week 2
        pages: 30
        assumes: [0,1)
        assumes: counting
        teaches: (p,q)-forms, #P-hardness

    """
  stdout = """
    Goals to reach: (p,q)-forms, #P-hardness
    Reading: 2 sections in 1 week
    Cost: 32 (32 pages, and no change of notation)
    No list costs less.

    Week 1 (32 pages)
      1. Notes: Week 1: Intervals (2 pages)
           [0,1): needed by step 2
           counting: needed by step 2
      2. Notes: Week 2 (30 pages)
           (p,q)-forms: a goal
           #P-hardness: a goal

    """
  with_tool(() => {
    write_file("windows.txt", "\u{feff}" + lines.replace("\n", "\r\n"))
    expect run_command("windows.txt") == CommandResult { stdout }
  })
}

test "bad input prints one line and exits with 2" with scenarios {
  with_tool(() => {
    expect run_command("x") == refusal("\"x\": no such file or folder")
    expect run_command("-", input: "goals: a\n\npages: 3")
      == refusal("line 3: this line needs a section: line above it")
    expect run_command("-", input: "")
      == refusal("there are no goals, so add a line such as \"goals: spectral theorem\"")
  })
}

test "the effort is from 1 to 100, and makes no difference to a list that's settled"
    with scenarios {
  with_tool(() => {
    expect run_command("books.txt --effort {each(1, 100)}") == run_command("books.txt")
    for effort in [0, 101] {
      refused = run_command("books.txt --effort {effort}")
      expect refused.exit_code == 2 and refused.stdout == "" and refused.stderr.contains("--effort")
    }
  })
}

pub const example: [u8] = embed "../examples/spectral.txt"
const example_output: [u8] = embed "../examples/spectral.out"

test "the larger example gives the list that's saved beside it" with scenarios {
  with_tool(() => {
    result = run_command("-", input: example)
    expect result.exit_code == 0 and result.stdout.bytes == example_output
    expect run_command("- --switch-cost 0", input: example).stdout.contains("Cost: 79 (79 pages")
  })
}

const readme: [u8] = embed "../README.md"
const first_example: [u8] = embed "../examples/first.txt"
const look_up_example: [u8] = embed "../examples/look_up.txt"

// The README has to show the whole file, the command and all that it prints.
fn check_shown(name: Str, file: [u8], options: Str) {
  write_file(name, file)
  result = run_command(name + options)
  expect result.exit_code == 0 and result.stderr == ""
  expect readme.contains(concat(["```text\n", file, "```"]))
  expect readme.contains("$ ./reading-path {name}{options}\n{result.stdout}```")
}

test "the README's examples run as shown" with scenarios {
  with_tool(() => {
    check_shown("examples/first.txt", first_example, "")
    check_shown("examples/look_up.txt", look_up_example, " --look-up 6")
  })
}

const rings = "goals: rings\nbook: Algebra\n  section: 1 Rings\n    pages: 5\n    teaches: rings\n"

test "a bad read line is refused, and an unknown keyword's error lists them all" with scenarios {
  fields = "book: Fields\n  read: yes\n  section: 1 Fields\n    pages: 5\n    teaches: fields\n"
  with_tool(() => {
    expect run_command("-", input: rings + "    read: half\n")
      == refusal("line 6: expected read: yes or read: no")
    expect run_command("-", input: rings + "    read: yes\n    read: yes\n")
      == refusal("line 7: the section already has a read: line")
    expect run_command("-", input: rings + fields)
      == refusal("line 7: this line needs a section: line above it")
    expect run_command("-", input: rings + "lookup 5: sets\n") == refusal(
      "line 6: expected goals:, known:, look up N:, book:, notation:, section:, pages:, assumes:, teaches: or read:"
    )
  })
}

test "only the first mistake is reported" with scenarios {
  input = rings + "book: ALGEBRA\n  section: 2 Fields\n    pages: none\n"
  with_tool(() => {
    expect run_command("-", input: input) == refusal("line 6: this book is already listed")
  })
}
