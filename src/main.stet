// The command: reads a log, and prints its poster.
import cli
import io
import system
import ./logbook
import ./poster

// Turns a log of who scored and when into a mosaic poster of northern lights.
data Options {
  log: cli.FileOrDash?,  // CSV rows of when,who or when,who,points. The default is standard input
}

Options is cli.Cli { log as "LOG" }

type Failure = bad_log(Text) | cannot_read(Text) | cannot_write(Text)

fn read_input(options: Options) -> List<u8> {
  reader = io.reader_or_stdin(options.log?.path())
  reader.read_all()
}

fn run(options: Options) {
  input = read_input(options) catch e { fail Failure.cannot_read("{e}") }
  rivalry = logbook.read_log(input) catch e { fail Failure.bad_log(e.message()) }
  picture = poster.draw(rivalry, "Whistling for the Sky")
  io.write_stdout(picture) catch e { fail Failure.cannot_write("{e}") }
}

fn report(exit_code: u8, message: Str) -> u8 {
  io.report(exit_code, "whistle: {system.unquoted_line(message)}")
}

fn main() -> u8 {
  options = cli.read<Options>("whistle") catch e { return cli.report(e) }
  run(options) catch failure {
    return match failure {
      :bad_log(message) => report(1, message)
      :cannot_read(message) => report(2, message)
      :cannot_write(message) => report(3, message)
    }
  }

  0
}
