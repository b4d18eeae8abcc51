// recut [FILE] [--width N] [--by-numbers]
//
// Prints the column on standard output, and warnings and errors on standard error.
import cli
import io
import printf
import ./column { Width }
import ./comic { NoPanels }
import ./geometry { Point }
import ./mistakes { Mistake }
import ./page { Warning }

// Recuts comic pages, sketched as text boxes, into one column for a phone.
data Options {
  file: cli.FileOrDash?,  // the sketch, or else standard input
  width: Width = 36,      // the column's width in characters
  by_numbers: Bool,       // read panels and balloons in the order of their numbers
}

Options is cli.Cli {
  file as "FILE", width as "-w --width", by_numbers as "--by-numbers"
}

const bad_sketch: u8 = 1
const unreadable: u8 = 2
const output_lost: u8 = 3

// Editors can jump to a place that's written this way.
fn place(name: Str, at: Point) -> Text { "{name}:{at.y + 1}:{at.x + 1}" }

// Returns false if any of them was lost. Their text has no control characters.
fn print_warnings(name: Str, warnings: [Warning]) -> Bool {
  claim if result {
    every warning in warnings {
      any Stderr.write(line) returned :done { line.ends_with(warning.message + "\n") }
    }
  }

  claim if result {
    every Stderr.write returned outcome { outcome is :done }
  }

  for warning in warnings {
    line = "{place(name, warning.at)}: warning: {warning.message}\n"
    if Stderr.write(line) is not :done { return false }
  }

  true
}

fn print_column(column: Str) fails io.Error {
  claim if succeeds { io.printed() == column }

  io.with_stdout(print => print(column))
}

fn stop(exit_code: u8, source: Str, message: Str) -> u8 {
  claim result == exit_code

  io.print_error("{source}: error: {message}")
  exit_code
}

fn main() -> u8 {
  // Once a sketch has been recut, each warning is printed, and so is the column, once. Only the
  // help can be on standard output besides.
  claim after comic.recut returned recut {
    print_warnings(warnings: recut.warnings) called and print_column(recut.column) called
  }

  // Unless it was asked for help, it only exits with 0 if all of that was written.
  claim if result == 0 and cli.report never called {
    print_column returned _ and every Stderr.write returned outcome { outcome is :done }
  }

  claim if print_warnings returned false { result != 0 }
  claim print_column.calls.size <= 1
  claim if print_column failed _ { result == output_lost }
  claim never uses Stdout except [print_column, cli.read, cli.report]

  options = cli.read<Options>("recut") catch e { return cli.report(e) }
  file = options.file?.file()
  name = if file is some(named) { printf.replace_control_chars(named.text()) } else { "<stdin>" }
  bytes = io.reader_or_stdin(file?.path()).read_all() catch e {
    return io.report(unreadable, "recut: {e}")
  }

  text = bytes.utf8() else return stop(bad_sketch, name, "this isn't UTF-8 text")
  cut = comic.recut(text, options.width, options.by_numbers) catch e {
    return match e {
      Mistake(mistake) => stop(bad_sketch, place(name, mistake.at), mistake.fault.message)
      NoPanels(_) => stop(bad_sketch, name, "there are no panels, which are boxes of +, - and |")
    }
  }

  // The warnings go first, so that they aren't lost if the column's reader goes away.
  has_warned = print_warnings(name, cut.warnings)

  print_column(cut.column) catch e {
    return io.report(output_lost, "recut: the output is incomplete: {e}")
  }

  if has_warned { 0 } else { output_lost }
}
