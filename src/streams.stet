// Looks behind the standard streams, which the shell may have pointed at files.
import file_details
import io
import system

// The file behind a standard stream. Where the system won't say, the poster still has to be drawn.
pub fn file_behind(stream: Path) -> system.Stat? {
  found = try (io.stat(stream) catch _ { none })
  if found.kind == :file { found } else { none }
}

const output_names = [
  "/dev/stdout",
  "/dev/stderr",
  "/dev/fd/1",
  "/dev/fd/2",
  "/proc/self/fd/1",
  "/proc/self/fd/2",
]

// Whether this names standard output or standard error, or is a link straight to one.
pub fn is_an_output(path: Path) -> Bool {
  if output_names.has(path.display()) { return true }
  target = file_details.link_target(path) catch _ { return false }
  output_names.any(name => name.bytes == target)
}
