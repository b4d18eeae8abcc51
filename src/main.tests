// These tests run the real main on a simulated machine.
import server/scenarios { CommandResult, run_command, start_command }

const sketch = """
  == Roof ==
  +-------------+ +------+
  | Rain +----+ | | Dawn |
  |      |Eyes| | +------+
  |      +----+ |  oops
  +-------------+
  """

fn with_tool(scene: fn()) {
  scenarios.run(main, autostart: false, files: [("in", sketch)], scene)
}

test "a file is recut, with its warnings on standard error" with scenarios {
  with_tool(() => {
    expect run_command("in --width 30") == CommandResult {
      stdout: """
        == Roof ==

        +----------------------------+
        | [1.1] Rain                 |
        |                            |
        | +------------------------+ |
        | | [1.2, inset of 1.1]    | |
        | | Eyes                   | |
        | +------------------------+ |
        +----------------------------+

        +----------------------------+
        | [1.3] Dawn                 |
        +----------------------------+

        """,
      stderr: "in:5:18: warning: \"oops\" is outside every panel, and is left out\n",
    }
  })
}

test "standard input is read when there's no file" with scenarios {
  with_tool(() => {
    expect run_command(each("", "-"), input: sketch).stdout == run_command("in").stdout
  })
}

test "a sketch that can't be understood exits with 1" with scenarios {
  with_tool(() => {
    expect run_command("") == CommandResult {
      exit_code: 1,
      stderr: "<stdin>: error: there are no panels, which are boxes of +, - and |\n",
    }

    expect run_command("", input: [0xff])
      == CommandResult { exit_code: 1, stderr: "<stdin>: error: this isn't UTF-8 text\n" }
  })
}

test "a missing file or a wrong option exits with 2" with scenarios {
  with_tool(() => {
    expect run_command("x")
      == CommandResult { exit_code: 2, stderr: "recut: \"x\": no such file or folder\n" }
    expect run_command("in --width 19").exit_code == 2
  })
}

test "a reader that goes away ends the tool with 141" with scenarios {
  with_tool(() => {
    process = start_command("in")
    process.close_output()
    expect process.wait_for_exit(1m) == 141
  })
}

test "a warning can't carry a control character to the terminal" with scenarios {
  with_tool(() => {
    expect run_command("", input: "+-+ \u{1b}c\n|a|\n+-+\n").stderr
      == "<stdin>:1:5: warning: \"\u{fffd}c\" is outside every panel, and is left out\n"
  })
}

test "panels are only read by their numbers with --by-numbers" with scenarios {
  with_tool(() => {
    input = "+------+------+\n| 2. b | 1. a |\n+------+------+\n"
    expect run_command("", input: input).stdout.contains("[1.1] b")
    expect run_command("--by-numbers", input: input).stdout.contains("[1.1] a")
  })
}
