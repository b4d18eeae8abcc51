// recut [FILE] [--width N]
//
// Prints the column on standard output, and warnings and errors on standard error.
import cli
import io
import printf
import ./column { Width }
import ./comic { NoPanels }
import ./geometry { Point }
import ./mistakes { Mistake }

// Recuts comic pages, sketched as text boxes, into one column for a phone.
data Options {
  file: cli.FileOrDash?,  // the sketch, or else standard input
  width: Width = 36,      // the column's width in characters
}

Options is cli.Cli { file as "FILE", width as "-w --width" }

const bad_sketch: u8 = 1
const unreadable: u8 = 2
const output_lost: u8 = 3

// Editors can jump to a place that's written this way.
fn place(name: Str, at: Point) -> Text { "{name}:{at.y + 1}:{at.x + 1}" }

fn stop(exit_code: u8, source: Str, message: Str) -> u8 {
  io.print_error("{source}: error: {message}")
  exit_code
}

fn main() -> u8 {
  options = cli.read<Options>("recut") catch e { return cli.report(e) }
  file = options.file?.file()
  name = if file is some(named) { printf.replace_control_chars(named.text()) } else { "<stdin>" }
  bytes = io.reader_or_stdin(file?.path()).read_all() catch e {
    return io.report(unreadable, "recut: {e}")
  }

  text = bytes.utf8() else return stop(bad_sketch, name, "this isn't UTF-8 text")
  recut = comic.recut(text, options.width) catch e {
    return match e {
      Mistake(mistake) => stop(bad_sketch, place(name, mistake.at), mistake.fault.message)
      NoPanels(_) => stop(bad_sketch, name, "there are no panels, which are boxes of +, - and |")
    }
  }

  // The warnings go first, so that they aren't lost if the column's reader goes away.
  for warning in recut.warnings {
    io.print_error("{place(name, warning.at)}: warning: {warning.message}")
  }

  io.with_stdout(print => print(recut.column)) catch e {
    return io.report(output_lost, "recut: the output is incomplete: {e}")
  }

  0
}
