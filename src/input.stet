// Takes lines from a file or from standard input.
import io
import streams { LineReader, LineTooLong }
import system

const utf8_bom = "\u{feff}"

// Passes on each line's number, from 1, and the line without its ending, until there's nothing more
// to read. A byte-order mark at the start is left out.
//
// There are two ways to read. A file is read here, by offset, since std's readers of files stop at
// the size that it had at first, and it may be growing. But standard input can't be opened as a
// file if it's a pipe or a terminal, is partly read or is also open for writing. Then std reads it
// in order, which does go on to its real end.
pub fn for_each_line<E>(path: Path?, handle: fn(Int, [u8]) fails E) {
  opened: io.File? = if path is some(name) { io.open(name) } else { io.open_stdin() }
  match take opened {
    some(file) => for_each_file_line(file, handle)
    none => for_each_stdin_line(handle)
  }
}

fn for_each_stdin_line<E>(handle: fn(Int, [u8]) fails E) {
  var number = 0
  io.each_stdin_line(line => {
    number += 1
    handle(number, line)
  })
}

fn for_each_file_line<E>(take file: io.File, handle: fn(Int, [u8]) fails E) {
  var source = Source.new(file), lines = LineReader.new(system.no_limit)
  while source.next_line(edit lines) {
    // `io.each_stdin_line` drops a byte-order mark by itself, but a LineReader keeps every byte.
    raw = lines.line()
    line = if lines.number == 1 { raw.strip_prefix(utf8_bom) else raw } else { raw }
    handle(lines.number, line)
  }
}

// A file that's read in order, and may change meanwhile.
type Source { file: io.File, at: Size = 0, largest_size: Int }

fn Source.new(take file: io.File) -> Source { Source { largest_size: size_of(file), file } }

fn Source.next_line(edit self, edit lines: LineReader) -> Bool {
  lines.next(() => @next_chunk()) catch LineTooLong(_) { fail @file.error(:too_large) }
}

// Returns the next chunk, or none at the end. If that end is where the file was cut back, it fails.
fn Source.next_chunk(edit self) -> List<u8>? {
  chunk = @file.next_at(edit @at)
  size = size_of(@file)
  if chunk is none and size < @largest_size { fail @file.error(:busy) }
  @largest_size = max(@largest_size, size)
  chunk
}

// A pipe or a device has no size.
fn size_of(file: io.File) -> Int {
  stat = file.stat()
  if stat.kind is :file { stat.size } else { 0 }
}
