// Takes lines from a file or from standard input.
import io
import streams { LineReader, LineTooLong }
import system

const utf8_bom = "\u{feff}"

// Passes on each line, without its ending, until there's nothing more to read. That includes what
// a file gains meanwhile, which an `io.Reader` would leave out.
pub fn for_each_line<E>(path: Path?, handle: fn([u8]) fails E) {
  opened: io.File? = if path is some(name) { io.open(name) } else { io.open_stdin() }
  file = take opened else return io.each_stdin_line(handle)
  var source = Source.new(file), lines = LineReader.new(system.no_limit)
  while source.next_line(edit lines) {
    line = lines.line()
    handle(if lines.number == 1 { line.strip_prefix(utf8_bom) else line } else { line })
  }
}

// A file that's read in order, and may change meanwhile.
type Source { file: io.File, at: Size = 0, largest_size: Int }

fn Source.new(take file: io.File) -> Source { Source { largest_size: size_of(file), file } }

fn Source.next_line(edit self, edit lines: LineReader) -> Bool {
  lines.next(() => @next_chunk()) catch LineTooLong(_) { fail @file.error(:too_large) }
}

// Returns the next chunk, or none at the end. If that end is where the file was cut back, it fails.
fn Source.next_chunk(edit self) -> List<u8>? {
  chunk = @file.next_at(edit @at)
  size = size_of(@file)
  if chunk is none and size < @largest_size { fail @file.error(:busy) }
  @largest_size = max(@largest_size, size)
  chunk
}

// A pipe or a device has no size.
fn size_of(file: io.File) -> Int {
  stat = file.stat()
  if stat.kind is :file { stat.size } else { 0 }
}
