// Whole sketches, drawn by hand, in which a tail is close to something else.
import ../comic
import ../drawings { read_out }
import ../mistakes { Mistake }

test "a tail that stops at a border leaves the caption beyond it alone" {
  drawn = """
    +----------------+
    | .-------.      |
    | | Liar. |      |
    | '-------'      |
    |     \\ ANA      |
    +----------------+
    | .----------.   |
    | | Next day |   |
    | '----------'   |
    +----------------+
    ==
    +----------------+
    | .-------.      |
    | | Liar. |      |
    | '-------'      |
    |     o          |
    |      o ANA     |
    +----------------+

    +----------------+
    | .------------. |
    | | Next day   | |
    | '------------' |
    +----------------+
    """
  expect read_out(drawn) == [
    "[1.1] / ANA: / Liar.",
    "[1.2] / Next day",
    "[2.1] / ANA (thought): / Liar.",
    "[2.2] / Next day",
  ]
}

test "a tail with no name that stops at a border leaves the caption beyond it alone" {
  (stroke, heading) = each(("|", "?:"), ("o", "? (thought):"))
  drawn = """
    +--------------+
    | .-----.      |
    | | Hi! |      |
    | '-----'      |
    |    {stroke}         |
    |    {stroke}         |
    +--------------+
    | .----------. |
    | | Next day | |
    | '----------' |
    +--------------+
    """
  expect read_out(drawn, [`2,1: balloon "Hi!" has a tail that points at no name`])
    == ["[1.1] / {heading} / Hi!", "[1.2] / Next day"]
}

test "a caption behind a border gets nothing from a tail that bends in line with it" {
  (upright, slanting, heading) = each(("|", "/", "ANA:"), ("o", "o", "ANA (thought):"))
  drawn = """
    +--------------------+
    | .----.   .-------. |
    | | Hm |   | Later | |
    | '----'   '-------' |
    +--------------------+
           {upright}
    +--------------------+
    |      {upright}             |
    |     {slanting}              |
    |   ANA              |
    +--------------------+
    """
  expect read_out(drawn) == ["[1.1] / Later", "[1.2] / {heading} / Hm"]
}

test "a tail between two borders is the balloon's that it leads from to a name" {
  drawn = """
    +--------------+
    | .-----.      |
    | | Hi! |      |
    | '-----'      |
    +--------------+
    |     \\ ANA    |
    +--------------+
    | .----------. |
    | | Next day | |
    | '----------' |
    +--------------+
    """
  expect read_out(drawn) == ["[1.1]", "[1.2] / ANA: / Hi!", "[1.3] / Next day"]
}

test "a line that's drawn right up to both balloons joins them across a border" {
  stroke = each("|", "o")
  drawn = """
    +--------------------+
    | .-----.            |
    | | Hi! |---> ANA    |
    | '-----'            |
    |    {stroke}               |
    +--------------------+
    |    {stroke}               |
    | .-----.            |
    | | Go! |            |
    | '-----'            |
    +--------------------+
    """
  expect read_out(drawn) == ["[1.1] / ANA: / Hi! / ANA: / Go!", "[1.2]"]
}

test "two tails may run together, and a tail may start with a turn" {
  drawn = """
    +--------------------+
    | .-----. .-----.    |
    | | Hi! | | Go! |    |
    | '-----' '-----'    |
    |      \\   /         |
    |       \\ /          |
    |        |           |
    |        |           |
    |       ANA          |
    | .-----.            |
    | | No! |            |
    | '-----'            |
    |    '-------> BO    |
    +--------------------+
    """
  expect read_out(drawn) == ["[1.1] / ANA: / Hi! / ANA: / Go! / BO: / No!"]
}

test "a balloon beside the turn in another's tail gets nothing from it" {
  drawn = """
    +--------------------+
    | .-----.            |
    | | Hi! |            |
    | '-----'            |
    |    |               |
    |    '-------> ANA   |
    | .----------.       |
    | | Next day |       |
    | '----------'       |
    +--------------------+
    ==
    +--------------------+
    | .-----.            |
    | | Hi! |            |
    | '-----'            |
    |    │               |
    |    ╰───────→ ANA   |
    | .----------.       |
    | | Not her. |       |
    | '----------'       |
    |     o              |
    |     o              |
    |     BO             |
    +--------------------+
    """
  expect read_out(drawn)
    == ["[1.1] / ANA: / Hi! / Next day", "[2.1] / ANA: / Hi! / BO (thought): / Not her."]
}

test "a tail may turn just after it has passed behind a border" {
  drawn = """
    +------------------+
    | .-----.          |
    | | Hi! |          |
    | '-----'          |
    |    |             |
    +------------------+
    |    '-----> ANA   |
    | .----------.     |
    | | Next day |     |
    | '----------'     |
    +------------------+
    """
  expect read_out(drawn) == ["[1.1]", "[1.2] / ANA: / Hi! / Next day"]
}

test "a round turn between two balloons is the one's that it opens toward" {
  (turn, reading) =
    each(("'", "ANA: / Hi! / Go!"), (".", "Hi! / ANA: / Go!"), ("+", "ANA: / Hi! / ANA: / Go!"))
  drawn = """
    +------------------+
    | .-----.          |
    | | Hi! |          |
    | '-----'          |
    |    {turn}------> ANA  |
    | .-----.          |
    | | Go! |          |
    | '-----'          |
    +------------------+
    """
  expect read_out(drawn) == ["[1.1] / {reading}"]
}

test "a slanting tail may point toward a panel's corner" {
  (name, heading) = each(("BO", "BO:"), ("  ", "?:"))
  drawn = """
    +-------------------+
    | .-----.           |
    | | Hi! |           |
    | '-----'           |
    |      \\            |
    |       \\ {name}        |
    +--------+----------+
    | Rain   | Wind     |
    +--------+----------+
    """
  nameless: List<Text> = [`2,1: balloon "Hi!" has a tail that points at no name`]
  expect read_out(drawn, if name == "BO" { [] } else { nameless })
    == ["[1.1] / {heading} / Hi!", "[1.2] Rain", "[1.3] Wind"]
}

test "a slanting tail that meets or crosses a level one keeps its own speaker" {
  drawn = """
    +------------------------+
    |        .-----.         |
    |        | Hi! |         |
    |        '-----'         |
    | .-----.   \\            |
    | | Go! |----\\-----> ANA |
    | '-----'     BO         |
    +------------------------+
    ==
    +------------------------+
    |        .-----.         |
    |        | Hi! |         |
    |        '-----'         |
    | .-----.   \\ BO         |
    | | Go! |----------> ANA |
    | '-----'                |
    +------------------------+
    ==
    +------------------------+
    |        .-----.         |
    |        | Hi! |         |
    |        '-----'         |
    | .-----.   \\            |
    | | Go! |----------> ANA |
    | '-----'     \\          |
    |              BO        |
    +------------------------+
    ==
    +------------------------+
    |        .-----.         |
    |        | Hi! |         |
    |        '-----'         |
    | .-----.   o            |
    | | Go! |----------> ANA |
    | '-----'     o          |
    |              BO        |
    +------------------------+
    """
  expect read_out(drawn) == [
    "[1.1] / BO: / Hi! / ANA: / Go!",
    "[2.1] / BO: / Hi! / ANA: / Go!",
    "[3.1] / BO: / Hi! / ANA: / Go!",
    "[4.1] / BO (thought): / Hi! / ANA: / Go!",
  ]
}

test "a tail that would reach no name shares the speaker of the one that it runs into" {
  drawn = """
    +------------------------+
    |        .-----.         |
    |        | Hi! |         |
    |        '-----'         |
    | .-----.   {each(`\`, "/")}            |
    | | Go! |----------> ANA |
    | '-----'                |
    +------------------------+
    """
  expect read_out(drawn) == ["[1.1] / ANA: / Hi! / ANA: / Go!"]
}

test "a line that joins two balloons may cross a tail at a slant, over it or behind it" {
  drawn = """
    +--------------------------+
    |        .-----.           |
    |        | Hi! |--> BO     |
    |        '-----'           |
    | .-----.   \\              |
    | | Go! |----{each("-", `\`)}------> ANA  |
    | '-----'     \\            |
    |           .-----.        |
    |           | Oh! |        |
    |           '-----'        |
    +--------------------------+
    """
  expect read_out(drawn) == ["[1.1] / BO: / Hi! / ANA: / Go! / BO: / Oh!"]
}

test "a tail doesn't pass behind a kink of its own" {
  drawn = """
    +--------------------+
    | .-----.            |
    | | Hi! |--/-- ANA   |
    | '-----'            |
    |    \\               |
    |     |              |
    |      \\             |
    |       BO           |
    +--------------------+
    """
  expect read_out(drawn) == ["[1.1] / ANA & BO: / Hi!"]
}

test "a broken box is still reported where a tail crosses it or points at its corner" {
  drawn = """
    +--------------------+
    | .-----.            |
    | | Hi! |            |
    | '-----'            |
    |{each(`    \ BO`, `        \`).pad_end(20)}|
    |     +-------+      |
    |     |   \\   |      |
    |     |    BO        |
    |     +-------+      |
    +--------------------+
    """
  expect comic.recut(drawn, 36) fails Mistake { fault: :broken_line, .. }
}

test "two tails that pass side by side keep their own speakers" {
  drawn = """
    +----------------------------+
    | .-----.                    |
    | | Hi! |------ BO  .-----.  |
    | '-----'  ANA -----| Go! |  |
    |                   '-----'  |
    +----------------------------+
    ==
    +--------------+
    |   .-----.    |
    |   | Hi! |    |
    |   '-----'    |
    |       |      |
    |  ANNA |      |
    |      ||      |
    |      | BO    |
    |      |       |
    |   .-----.    |
    |   | Go! |    |
    |   '-----'    |
    +--------------+
    """
  expect read_out(drawn) == ["[1.1] / BO: / Hi! / ANA: / Go!", "[2.1] / BO: / Hi! / ANNA: / Go!"]
}

test "a tail keeps its name where one with none passes by its tip" {
  drawn = """
    +----------------------------+
    | .-----.                    |
    | | Hi! |------ BO  .-----.  |
    | '-----'      -----| Go! |  |
    |                   '-----'  |
    +----------------------------+
    """
  expect read_out(drawn) == ["[1.1] / BO: / Hi! / BO: / Go!"]
}

test "a line that bends beside a description still joins a balloon to one that has a tail" {
  drawn = """
    +--------------------+
    |    .-----.         |
    |    | Hi! |--> ANA  |
    |    '-----'         |
    |       |            |
    |  rain \\            |
    |        \\           |
    |       .-----.      |
    |       | Go! |      |
    |       '-----'      |
    +--------------------+
    """
  expect read_out(drawn) == ["[1.1] rain / ANA: / Hi! / ANA: / Go!"]
}
