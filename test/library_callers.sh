#!/bin/sh
# A project proves for itself those of the library's claims that its calls rely on, by a search of its
# own. So what passes here, or for one caller, may not pass for another.
# This proves and releases a project for each argument, which lists its calls besides new and add.
set -eu
. "$(dirname "$0")/helpers.sh"

[ $# -gt 0 ] || set -- 'indicative' 'indicative amend depth order ranked open cancel'

statement() {
  case $1 in
    indicative) echo 'if book.indicative() is some(quote) { Console.print("{quote.price}") }' ;;
    amend) echo 'book.amend(bid, 400)' ;;
    depth) echo 'Console.print("{book.depth.levels().size} {book.depth.quantity(:buy, :market)}")' ;;
    order) echo 'Console.print("{book.order(bid)?.quantity else 0} {book.left_of(bid)}")' ;;
    ranked) echo 'Console.print("{book.ranked(:buy).size}")' ;;
    open) echo 'Console.print("{book.open().trades.size}")' ;;
    cancel) echo 'book.cancel(bid)' ;;
    *) echo "no such call: $1" >&2; exit 1 ;;
  esac
}

for calls in "$@"; do
  echo "a project that calls: $calls"
  enter_new_vendor
  {
    echo
    echo 'fn main() {'
    echo '  var book = Book.new(reference: 10)'
    echo '  bid = book.add(Order { side: :buy, quantity: 300, kind: :limit(10.10) })'
    echo '  Console.print("{bid.serial}")'
    for call in $calls; do printf '  ' && statement "$call"; done
    echo '}'
  } >> src/main.stet

  # With --fresh, nothing that this machine has proved before can help.
  stet prove --fresh
  stet release
  out/main
  cd ..
done
