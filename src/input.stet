// Takes lines from a file or from standard input.
import io

pub fn for_each_line<E>(path: Path?, handle: fn([u8]) fails E) {
  io.reader_or_stdin(path).each_line(handle)
}
