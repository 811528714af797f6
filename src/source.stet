// Where the log comes from. It can say which file that is before any of it is read.
import io
import system
import ./streams

const sample_log: [u8] = embed "../samples/dishes.csv"

pub type Source = sample | named(Path) | redirected(io.File) | stream

pub fn Source.standard_input() -> Source {
  file = io.open_stdin() else return :stream
  :redirected(file)
}

// It's none if there's no such file, or if a pipe hides it.
pub fn Source.file(self) -> system.Stat? {
  match self {
    :sample => none
    :named(path) => io.stat(path)
    :redirected(file) => file.stat()
    // It may be a file all the same, which the shell has begun to read or has opened for writing
    // too.
    :stream => streams.file_behind("/dev/stdin")
  }
}

pub fn Source.read_all(self) -> List<u8> {
  match self {
    :sample => sample_log
    :named(path) => io.reader(path).read_all()
    :redirected(file) => file.read_all()
    :stream => io.read_stdin()
  }
}
