import system { Disk, FakeDisk, FakeStdin, Fs, Stdin }

table Fragment | characters: Str {
  word         | "a"
  accent       | "é"
  cr           | "\r"
  lf           | "\n"
  line         | "buy a 5 10\n"
}

const byte_order_mark = "\u{feff}"

// The lines that are due from a file that gains one of `additions` as each of its lines is taken.
// Only the end of the file can cut a line short, and nothing is taken after that.
fn lines_as_it_grows(at_first: Str, additions: [Text]) -> List<Text> {
  var unread: Text = at_first, lines = List<Text>()
  while unread.cut('\n') is (line, some(rest)) {
    added = additions.get(lines.size) else ""
    lines.push(line.trim_suffix("\r"))
    unread = "{rest}{added}"
  }

  if not unread.is_empty() { lines.push(unread) }
  lines.map(line => line.trim_prefix(byte_order_mark))
}

test "however a file grows, each line is taken as it stands when its turn comes" (
  writes: List<List<Fragment>>,
) with Fs, Disk, FileInfo, FileControl = FakeDisk.new(), Stdin = FakeStdin.new("") {
  texts = writes.map(write => write.map(fragment => fragment.characters).join(""))
  at_first = "{each("", byte_order_mark)}{texts.first() else ""}"
  additions = texts[min(1, texts.size)..]
  Fs.files["orders"] = copy at_first.bytes
  is_named = each(true, false)
  if not is_named {
    file = io.open("orders")
    Stdin.stat_file.answer_next(:ok(file.stat()))
    Stdin.open_file.answer_next(:ok(file.into_handle()))
  }

  var lines = List<Text>()
  for_each_line(if is_named { "orders" } else { none }, (number, line) => {
    expect number == lines.size + 1
    Fs.files["orders"].extend(additions.get(lines.size) else "")
    lines.push(line.utf8_lossy())
  })

  expect lines == lines_as_it_grows(at_first, additions)
}
