// The command: reads a log, and prints or saves its poster or its report.
import cli
import io
import system
import time
import ./alphabet
import ./logbook { ReadOptions }
import ./naming
import ./output
import ./period { Period }
import ./poster
import ./report
import ./rivalry { Rivalry }
import ./source { Source }

// The output is left alone until the log has been read without a mistake, and its poster drawn or
// its report written.
claim before io.save_or_print(_, _) {
  any logbook.read_log(_, _) returned log {
    (any poster.draw(drawn, _) returned _ { drawn == log.rivalry })
      or (any report.write(told) returned _ { told == log.rivalry })
  }
}

// The place that's written to is one in which no log was found, if it could be looked up at all.
claim before io.save_or_print(out, _) {
  output.look_up(out) failed
    or (last output.look_up(out) returned found
      and output.holds_a_log(out, found, _) returned false)
}

// And if it's a file that would be replaced, it was found to be empty, a poster or a report.
claim before io.save_or_print(out, _) {
  output.replaced_path(out) returned none
    or (last output.look_up(out) returned found
      and output.holds_other_work(out, found) returned false)
}

claim never uses files except [files.read, io.save_or_print]

// Turns a log of who scored and when into an SVG mosaic of northern lights. The log is CSV, with
// rows such as 2026-03-05,Ingrid or 2026-03-05 21:30,Ingrid,2 for two points.
data Options {
  log: cli.FileOrDash?,  // the log, which is read from standard input if it isn't named
  out: cli.FileOrDash?,  // save the poster or the report to this file, and don't print it
  title: Title = "Whistling for the Sky",  // the words across the top
  sample: Bool,  // draw an invented year of washing dishes, in place of a log
  rounds: Bool,  // judge all the whistles at one instant together, as a round
  sheet: Bool,  // read a score sheet, with a header such as date,Ann,Bo and a row for each round
  report: Bool,  // give the standings, the leaders and the captions as text, in place of the poster
  from: time.Date?,  // start everyone from 0 on this day, which is written as 2026-03-05
  until: time.Date?,  // stop at the end of this day
}
  where not sample or log is none, "--sample takes the place of a log",
    not (sample and sheet), "the sample isn't a score sheet, so --sheet can't go with --sample",
    not (from is some(first) and until is some(last) and first.is_after(last)),
    "--from is later than --until"

type Title = Text
  where alphabet.can_spell(it), "can only have Latin letters, digits and common punctuation"

Options is cli.Cli {
  log as "LOG",
  out as "-o --out FILE",
  title as "-t --title TEXT",
  from as "--from DAY",
  until as "--until DAY"
}

fn Options.product(self) -> Str {
  if @report { "report" } else { "poster" }
}

fn Options.source(self) -> Source {
  if @sample { return :sample }
  if @log?.path() is some(path) { :named(path) } else { Source.standard_input() }
}

data Unreadable { error: io.Error }

fn read_input(options: Options) -> List<u8> {
  source = options.source()
  if source.file() is some(log) { output.check_identity(options.out?.path(), log) }
  source.read_all()
}

fn warn_of_renamed(rivalry: Rivalry) {
  for tiled in naming.names_of(rivalry) {
    name = rivalry.names[tiled.rival]
    if tiled.is_numbered {
      // Unlike quoted text, this is never cut short, so it keeps its number.
      shown = system.unquoted_line("\"{tiled.in_full()}\"")
      Log.line("whistle: {name} would be lettered like another rival, and appears as {shown}")
    } else if tiled.text != name {
      Log.line("whistle: {name} can't be spelled in tiles, and appears as {tiled.text}")
    }
  }
}

fn run(options: Options) {
  out = options.out?.path()
  input = read_input(options) catch io.Error(error) { fail Unreadable { error } }
  period = Period { from: options.from, until: options.until }
  log = logbook.read_log(input, ReadOptions {
    sheet: options.sheet,
    rounds: options.rounds,
    period,
  })

  output.check_contents(out, input.size)

  if log.warning is some(warning) { Log.line("whistle: {system.unquoted_line(warning)}") }
  text = if options.report {
    report.write(log.rivalry)
  } else {
    warn_of_renamed(log.rivalry)
    poster.draw(log.rivalry, options.title)
  }

  output.write(out, text)
}

fn complain(exit_code: u8, message: Str) -> u8 {
  io.report(exit_code, "whistle: {system.unquoted_line(message)}")
}

fn main() -> u8 {
  options = cli.read<Options>("whistle") catch e { return cli.report(e) }
  run(options) catch failure {
    return match failure {
      logbook.LogError(error) => complain(1, error.message())
      Unreadable(log) => complain(2, "{log.error}")
      output.Refusal(refusal) =>
        complain(2, refusal.message(options.out?.path(), options.product()))
      output.Unwritable(out) => complain(3, "{out.error}")
    }
  }

  0
}
