// Says what a poster or a report may be written to, which is anything that has no Refusal. `out` is
// the path that was given to -o, and is none for standard output.
import io
import system { Stat }
import ./logbook
import ./poster
import ./report
import ./streams

// What an output holds that mustn't be lost. Each of the three catches a case that the others miss.
pub table Refusal | contents: Str {
  // It's the very file that's being read, by any name, or by way of `< log.csv` or `>> log.csv`.
  // This is all that keeps a poster from being printed into a log that isn't recognized as one.
  the_log         | "the log"

  // It begins as a log does. A pipe hides where the log came from, so this is all that protects
  // one from `cat log.csv | whistle >> log.csv`.
  a_log           | "a log"

  // It would be replaced, and is neither empty nor begins as a poster or a report does. Nobody can
  // recognize every log, so this protects the rest. It can't cover printing, which may add to any
  // other file.
  other_work      | "no poster or report"
}

// `product` is what would have been written.
pub fn Refusal.message(self, out: Path?, product: Str) -> Text {
  path = replaced_path(out) else return "the {product} would overwrite {@contents}"
  "won't overwrite \"{path}\", which holds {@contents}: delete it or choose another name"
}

pub data Unwritable { error: io.Error }

// This comes before the log is read, so it's reported ahead of any mistake in the log.
pub fn check_identity(out: Path?, log: Stat) {
  if look_up(out) is some(found) and found.is_same_file(log) { fail Refusal.the_log }
}

// This comes after the log is read, and looks afresh, since the pipe that fed it may have been
// filling the output too.
pub fn check_contents(out: Path?, log_size: Size) {
  // Printing goes ahead even if the system won't say what's behind the stream.
  found = look_up(out) catch e {
    if replaced_path(out) is none { none } else { fail e }
  }

  if holds_a_log(out, found, log_size) { fail Refusal.a_log }
  if holds_other_work(out, found) { fail Refusal.other_work }
}

pub fn write(out: Path?, text: Str) {
  io.save_or_print(out, add => add(text)) catch error { fail Unwritable { error } }
}

// What's at the output already, if anything is.
fn look_up(out: Path?) -> Stat? {
  path = out else return streams.file_behind("/dev/stdout")
  io.stat(path) catch error { fail Unwritable { error } }
}

// It's none for printing, which includes saving to a standard stream. That replaces no file.
fn replaced_path(out: Path?) -> Path? {
  path = try out
  if streams.is_an_output(path) { none } else { path }
}

// A file that can't be read wasn't the source. This looks at least as far as the log went, since a
// sheet's header can be of any length.
fn holds_a_log(out: Path?, found: Stat?, log_size: Size) -> Bool {
  if found?.kind != :file { return false }
  path = out else "/dev/stdout"
  var start = List<u8>()
  reach = max(64 * 1024, log_size)
  io.open(path).read_with(max_bytes: reach, chunk => start.extend(chunk)) catch _ { return false }
  logbook.looks_like_a_log(start)
}

// A file that can't be read could hold anything.
fn holds_other_work(out: Path?, found: Stat?) -> Bool {
  (some(path), some(file)) = (replaced_path(out), found) else return false
  if file.kind != :file or file.size == 0 { return false }
  not [poster.opening, report.opening].any(opening => begins_with(path, opening) catch _ { false })
}

fn begins_with(path: Path, opening: [u8]) -> Bool {
  io.open(path).read_exact(0, opening.size) is some(start) and start == opening
}
