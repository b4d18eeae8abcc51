// These tests run the real main on a simulated machine.
import server/scenarios { CommandResult, run_command, start_command, write_file }

const sketch = """
  == Roof ==
  +-------------+ +------+
  | Rain +----+ | | Dawn |
  |      |Eyes| | +------+
  |      +----+ |  oops
  +-------------+
  """

fn with_tool(scene: fn()) {
  scenarios.run(main, autostart: false, files: [("in", sketch)], scene)
}

test "a file is recut, with its warnings on standard error" with scenarios {
  with_tool(() => {
    expect run_command("in --width 30") == CommandResult {
      stdout: """
        == Roof ==

        +----------------------------+
        | [1.1] Rain                 |
        |                            |
        | +------------------------+ |
        | | [1.2, inset of 1.1]    | |
        | | Eyes                   | |
        | +------------------------+ |
        +----------------------------+

        +----------------------------+
        | [1.3] Dawn                 |
        +----------------------------+

        """,
      stderr: "in:5:18: warning: \"oops\" is outside every panel, and is left out\n",
    }
  })
}

test "standard input is read when there's no file" with scenarios {
  with_tool(() => {
    expect run_command(each("", "-"), input: sketch).stdout == run_command("in").stdout
  })
}

test "a sketch that can't be understood exits with 1" with scenarios {
  with_tool(() => {
    expect run_command("") == CommandResult {
      exit_code: 1,
      stderr: "<stdin>: error: there are no panels, which are boxes of +, - and |\n",
    }

    expect run_command("", input: [0xff])
      == CommandResult { exit_code: 1, stderr: "<stdin>: error: this isn't UTF-8 text\n" }
  })
}

test "a missing file or a wrong option exits with 2" with scenarios {
  with_tool(() => {
    expect run_command("x")
      == CommandResult { exit_code: 2, stderr: "recut: \"x\": no such file or folder\n" }
    expect run_command("in --width 19").exit_code == 2
  })
}

test "a reader that goes away ends the tool with 141" with scenarios {
  with_tool(() => {
    process = start_command("in")
    process.close_output()
    expect process.wait_for_exit(1m) == 141
  })
}

test "a warning can't carry a control character to the terminal" with scenarios {
  with_tool(() => {
    expect run_command("", input: "+-+ \u{1b}c\n|a|\n+-+\n").stderr
      == "<stdin>:1:5: warning: \"\u{fffd}c\" is outside every panel, and is left out\n"
  })
}

test "panels are only read by their numbers with --by-numbers" with scenarios {
  with_tool(() => {
    input = "+------+------+\n| 2. b | 1. a |\n+------+------+\n"
    expect run_command("", input: input).stdout.contains("[1.1] b")
    expect run_command("--by-numbers", input: input).stdout.contains("[1.1] a")
  })
}

test "a file's pages keep their titles, and a wide gutter is reported at its line" with scenarios {
  drawn = """
    == The roof ==
    ┌──────────┬──────────┐
    │ ╭─────╮  │          │
    │ │ Hi! │──┼─→ ANA    │
    │ ╰─────╯  │          │
    └──────────┴──────────┘
    == The street ==
    +------+     +------+
    | Dawn |     | Noon |
    +------+     +------+
    +------+     +------+
    | Dusk |     | Dark |
    +------+     +------+
    """
  stdout = """
    == The roof ==

    +----------------------------------+
    | [1.1]                            |
    +----------------------------------+

    +----------------------------------+
    | [1.2]                            |
    |                                  |
    | ANA:                             |
    | .-----.                          |
    | | Hi! |                          |
    | '-----'                          |
    +----------------------------------+

    == The street ==

    +----------------------------------+
    | [2.1] Dawn                       |
    +----------------------------------+

    +----------------------------------+
    | [2.2] Noon                       |
    +----------------------------------+

    +----------------------------------+
    | [2.3] Dusk                       |
    +----------------------------------+

    +----------------------------------+
    | [2.4] Dark                       |
    +----------------------------------+

    """
  stderr = "story.txt:11:1: warning: panel 2.3 could also be read before 2.2, as a wide gutter leads down\n"
  with_tool(() => {
    write_file("story.txt", drawn.replace("\n", "\r\n") + "\r\n")
    expect run_command("story.txt") == CommandResult { stdout, stderr }
  })
}

test "a pinwheel is read from its highest panel, with a warning" with scenarios {
  drawn = """
    +-------------+------+
    | North       | East |
    +------+------+      |
    | West | Hub  |      |
    |      +------+------+
    |      | South       |
    +------+-------------+
    """
  stdout = """
    == Page 1 ==

    +----------------------------------+
    | [1.1] North                      |
    +----------------------------------+

    +----------------------------------+
    | [1.2] West                       |
    +----------------------------------+

    +----------------------------------+
    | [1.3] Hub                        |
    +----------------------------------+

    +----------------------------------+
    | [1.4] East                       |
    +----------------------------------+

    +----------------------------------+
    | [1.5] South                      |
    +----------------------------------+

    """
  stderr =
    "<stdin>:1:15: warning: panel 1.4 could also be read before 1.2, as it starts higher up\n"
  with_tool(() => {
    expect run_command("", input: drawn) == CommandResult { stdout, stderr }
  })
}

test "balloons may hide borders and corners" with scenarios {
  drawn = """
    +----------+----------+
    | Hall     | Yard     |
    |       .-----.       |
    +-------| Hi! |-------+
    |       '-----'       |
    | Shed     |  \\       |
    |          |   BO     |
    +----------+----------+
    ==
    +--.-----.-----------+
    |  | Now |   Attic   |
    |  '-----'           |
    |     +--------+     |
    |     | A key  |     |
    |     +--------+     |
    |           .------. |
    |           | Then | |
    +-----------'------'-+
    """
  stdout = """
    == Page 1 ==

    +----------------------------------+
    | [1.1] Hall                       |
    +----------------------------------+

    +----------------------------------+
    | [1.2] Yard                       |
    +----------------------------------+

    +----------------------------------+
    | [1.3] Shed                       |
    +----------------------------------+

    +----------------------------------+
    | [1.4]                            |
    |                                  |
    | BO:                              |
    | .-----.                          |
    | | Hi! |                          |
    | '-----'                          |
    +----------------------------------+

    == Page 2 ==

    +----------------------------------+
    | [2.1] Attic                      |
    |                                  |
    | .-----.                          |
    | | Now |                          |
    | '-----'                          |
    |                                  |
    | .------.                         |
    | | Then |                         |
    | '------'                         |
    |                                  |
    | +------------------------------+ |
    | | [2.2, inset of 2.1] A key    | |
    | +------------------------------+ |
    +----------------------------------+

    """
  with_tool(() => {
    expect run_command("", input: drawn) == CommandResult { stdout }
  })
}

test "a tail may pass behind the borders of nested insets" with scenarios {
  drawn = """
    +--------------------------------------+ +-------+
    | Room                                 | | Later |
    |          +-------------------------+ | |       |
    |          | Screen  +-------------+ | | |       |
    | .-----.  |         | Photo       | | | |       |
    | | Hi! |--|---------|---> ANA     | | | |       |
    | '-----'  |         +-------------+ | | |       |
    |          +-------------------------+ | |       |
    +--------------------------------------+ +-------+
    """
  stdout = """
    == Page 1 ==

    +----------------------------------+
    | [1.1] Room                       |
    |                                  |
    | +------------------------------+ |
    | | [1.2, inset of 1.1] Screen   | |
    | +------------------------------+ |
    |                                  |
    | +------------------------------+ |
    | | [1.3, inset of 1.2] Photo    | |
    | |                              | |
    | | ANA:                         | |
    | | .-----.                      | |
    | | | Hi! |                      | |
    | | '-----'                      | |
    | +------------------------------+ |
    +----------------------------------+

    +----------------------------------+
    | [1.4] Later                      |
    +----------------------------------+

    """
  with_tool(() => {
    expect run_command("", input: drawn) == CommandResult { stdout }
  })
}

test "a line or a trail may start behind a border" with scenarios {
  drawn = """
    +--------------------+
    | .----.   .-------. |
    | | Hm |   | Later | |
    | '----'   '-------' |
    +--------------------+
           o
    +--------------------+
    |      o             |
    |     o              |
    |   ANA              |
    +--------------------+
    ==
    +--------------------+
    | .----.   .-------. |
    | | Hm |   | Later | |
    | '----'   '-------' |
    +--------------------+
           |
    +--------------------+
    |      |             |
    |     /              |
    |   ANA              |
    +--------------------+
    """
  stdout = """
    == Page 1 ==

    +----------------------------------+
    | [1.1]                            |
    |                                  |
    | .-------.                        |
    | | Later |                        |
    | '-------'                        |
    +----------------------------------+

    +----------------------------------+
    | [1.2]                            |
    |                                  |
    | ANA (thought):                   |
    | .----.                           |
    | | Hm |                           |
    | '----'                           |
    +----------------------------------+

    == Page 2 ==

    +----------------------------------+
    | [2.1]                            |
    |                                  |
    | .-------.                        |
    | | Later |                        |
    | '-------'                        |
    +----------------------------------+

    +----------------------------------+
    | [2.2]                            |
    |                                  |
    | ANA:                             |
    | .----.                           |
    | | Hm |                           |
    | '----'                           |
    +----------------------------------+

    """
  with_tool(() => {
    expect run_command("", input: drawn) == CommandResult { stdout }
  })
}

test "wide characters are wrapped to fit the narrowest column" with scenarios {
  drawn = """
    +--------------------------+
    | 夜の屋根の上で雨が降る。 |
    | .----------------------. |
    | | Aaaaaaaaaaaaaaaargh! | |
    | '----------------------' |
    |    |                     |
    |   花子                   |
    +--------------------------+
    """
  stdout = """
    == Page 1 ==

    +------------------+
    | [1.1]            |
    | 夜の屋根の上で雨 |
    | が降る。         |
    |                  |
    | 花子:            |
    | .--------------. |
    | | Aaaaaaaaaaaa | |
    | | aaaargh!     | |
    | '--------------' |
    +------------------+

    """
  with_tool(() => {
    expect run_command("--width 20", input: drawn) == CommandResult { stdout }
  })
}

test "a broken balloon on a later page stops the run before anything is printed" with scenarios {
  drawn = """
    +------+
    | Dawn |
    +------+
    ==
    +-----------+
    | .-----.   |
    | | Hi! |   |
    | '----'    |
    +-----------+
    """
  stderr = "<stdin>:6:3: error: this balloon's outline isn't closed\n"
  with_tool(() => {
    expect run_command("", input: drawn) == CommandResult { exit_code: 1, stderr }
  })
}

test "a column can't be narrower than 20" with scenarios {
  drawn = """
    +------+
    | Dawn |
    +------+
    """
  stderr = "recut: --width must be 20 to 1000 (see --help)\n"
  with_tool(() => {
    expect run_command("--width 19", input: drawn) == CommandResult { exit_code: 2, stderr }
  })
}
