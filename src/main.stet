// The command: reads a log, and prints or saves its poster or its report.
import cli
import file_details
import io
import system
import time
import ./alphabet
import ./logbook
import ./naming
import ./period { Period }
import ./poster
import ./report
import ./rivalry { Rivalry }

// The output is left alone until the log has been read without a mistake, and its poster drawn or
// its report written.
claim before io.save_or_print(_, _) {
  any logbook.read_log(_, _, _, _) returned log {
    (any poster.draw(drawn, _) returned _ { drawn == log.rivalry })
      or (any report.write(told) returned _ { told == log.rivalry })
  }
}

// The place that's written to is one in which no log was found.
claim before io.save_or_print(out, _) { holds_a_log(out, _) returned false }

// And if it's a file that would be replaced, it was found to be empty, a poster or a report.
claim before io.save_or_print(out, _) { may_save_to(out) returned true }

claim never uses files except [files.read, io.save_or_print]

const sample_log: [u8] = embed "../samples/dishes.csv"

// Turns a log of who scored and when into an SVG mosaic of northern lights. The log is CSV, with
// rows such as 2026-03-05,Ingrid or 2026-03-05 21:30,Ingrid,2 for two points.
data Options {
  log: cli.FileOrDash?,  // the log, which is read from standard input if it isn't named
  out: cli.FileOrDash?,  // save the poster or the report to this file, and don't print it
  title: Title = "Whistling for the Sky",  // the words across the top
  sample: Bool,  // draw an invented year of washing dishes, in place of a log
  rounds: Bool,  // judge all the whistles at one instant together, as a round
  sheet: Bool,  // read a score sheet, with a header such as date,Ann,Bo and a row for each round
  report: Bool,  // give the standings, the leaders and the captions as text, in place of the poster
  from: time.Date?,  // start everyone from 0 on this day, which is written as 2026-03-05
  until: time.Date?,  // stop at the end of this day
}
  where not sample or log is none, "--sample takes the place of a log",
    not (sample and sheet), "the sample isn't a score sheet, so --sheet can't go with --sample",
    not (from is some(first) and until is some(last) and first.is_after(last)),
    "--from is later than --until"

type Title = Text
  where alphabet.can_spell(it), "can only have Latin letters, digits and common punctuation"

Options is cli.Cli {
  log as "LOG",
  out as "-o --out FILE",
  title as "-t --title TEXT",
  from as "--from DAY",
  until as "--until DAY"
}

fn Options.product(self) -> Str {
  if @report { "report" } else { "poster" }
}

type Failure = bad_log(Text) | cannot_start(Text) | cannot_write(Text)

// The file behind a standard stream. Where the system won't say, the poster still has to be drawn.
fn redirected_file(stream: Path) -> system.Stat? {
  found = try (io.stat(stream) catch _ { none })
  if found.kind == :file { found } else { none }
}

// The file that the poster would go into, if it's there already.
fn output_file(options: Options) -> system.Stat? {
  path = options.out?.path() else return redirected_file("/dev/stdout")
  io.stat(path) catch e { fail Failure.cannot_write("{e}") }
}

const stream_names = [
  "/dev/stdout",
  "/dev/stderr",
  "/dev/fd/1",
  "/dev/fd/2",
  "/proc/self/fd/1",
  "/proc/self/fd/2",
]

// Saving to a standard stream, or a link to one, is printing. The file behind it isn't replaced.
fn is_a_stream(path: Path) -> Bool {
  if stream_names.has(path.display()) { return true }
  target = file_details.link_target(path) catch _ { return false }
  stream_names.any(name => name.bytes == target)
}

// The refusal for an output that holds `what`.
fn overwriting(what: Str, options: Options) -> Failure {
  if options.out?.path() is some(path) and not is_a_stream(path) {
    return :cannot_start(
      "won't overwrite \"{path}\", which holds {what}: delete it or choose another name"
    )
  }

  :cannot_start("the {options.product()} would overwrite {what}")
}

fn refuse_to_overwrite(log: system.Stat, options: Options) {
  if output_file(options) is some(output) and output.is_same_file(log) {
    fail overwriting("the log", options)
  }
}

// Refuses to go on if the log and the output are one file, even by way of `< log.csv` or
// `>> log.csv`.
fn read_input(options: Options) -> List<u8> {
  if options.sample { return sample_log }
  if options.log?.path() is some(path) {
    if io.stat(path) is some(log) { refuse_to_overwrite(log, options) }
    return io.reader(path).read_all()
  }

  if io.open_stdin() is some(file) {
    refuse_to_overwrite(file.stat(), options)
    return file.read_all()
  }

  // It may be a file all the same, which the shell has begun to read or has opened for writing too.
  if redirected_file("/dev/stdin") is some(log) { refuse_to_overwrite(log, options) }
  io.read_stdin()
}

// A pipe hides where the log came from, so this goes by what's in the output. One that can't be
// read wasn't the source. It looks at least as far as the log went, since a sheet's header can be
// of any length.
fn holds_a_log(out: Path?, log_size: Size) -> Bool {
  path = out else "/dev/stdout"
  var start = List<u8>()
  {
    if io.stat(path)?.kind != :file { return false }
    io.open(path).read_with(max_bytes: max(64 * 1024, log_size), chunk => start.extend(chunk))
  } catch _ {
    return false
  }

  logbook.looks_like_a_log(start)
}

// Nobody can recognize every log, so the only files that may be replaced are the empty ones, and
// those that are seen to begin as a poster or a report does.
fn may_save_to(out: Path?) -> Bool {
  path = out else return true
  if is_a_stream(path) { return true }
  file = (io.stat(path) catch e { fail Failure.cannot_write("{e}") }) else return true
  if file.kind != :file or file.size == 0 { return true }
  [poster.opening, report.opening].any(opening => begins_with(path, opening) catch _ { false })
}

fn begins_with(path: Path, opening: [u8]) -> Bool {
  io.open(path).read_exact(0, opening.size) is some(start) and start == opening
}

fn warn_of_renamed(rivalry: Rivalry) {
  for tiled in naming.names_of(rivalry) {
    name = rivalry.names[tiled.rival]
    if tiled.is_numbered {
      // Unlike quoted text, this is never cut short, so it keeps its number.
      shown = system.unquoted_line("\"{tiled.in_full()}\"")
      Log.line("whistle: {name} would be lettered like another rival, and appears as {shown}")
    } else if tiled.text != name {
      Log.line("whistle: {name} can't be spelled in tiles, and appears as {tiled.text}")
    }
  }
}

fn run(options: Options) {
  input = read_input(options) catch io.Error(error) { fail Failure.cannot_start("{error}") }
  period = Period { from: options.from, until: options.until }
  log = logbook.read_log(input, options.rounds, options.sheet, period) catch e {
    fail Failure.bad_log(e.message())
  }

  out = options.out?.path()
  if holds_a_log(out, input.size) { fail overwriting("a log", options) }
  if not may_save_to(out) { fail overwriting("no poster or report", options) }

  if log.warning is some(warning) { Log.line("whistle: {system.unquoted_line(warning)}") }
  text = if options.report {
    report.write(log.rivalry)
  } else {
    warn_of_renamed(log.rivalry)
    poster.draw(log.rivalry, options.title)
  }

  io.save_or_print(out, add => add(text)) catch e { fail Failure.cannot_write("{e}") }
}

fn complain(exit_code: u8, message: Str) -> u8 {
  io.report(exit_code, "whistle: {system.unquoted_line(message)}")
}

fn main() -> u8 {
  options = cli.read<Options>("whistle") catch e { return cli.report(e) }
  run(options) catch failure {
    return match failure {
      :bad_log(message) => complain(1, message)
      :cannot_start(message) => complain(2, message)
      :cannot_write(message) => complain(3, message)
    }
  }

  0
}
