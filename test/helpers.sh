# What the scripts beside this file share. It has no #! line, so it isn't run as a test itself.

project=$(cd "$(dirname "$0")/.." && pwd)

# Runs a command, saves what it prints in the files out and err, and checks its exit code.
expect_exit() {
  expected_code=$1
  shift
  code=0
  "$@" > out 2> err || code=$?
  if [ "$code" != "$expected_code" ]; then
    echo "$*: expected exit code $expected_code, but got $code: $(cat err)"
    exit 1
  fi
}

expect_text() {
  grep -qF -- "$2" "$1" || { echo "expected '$2' in $1, but got: $(cat "$1")"; exit 1; }
}

# Makes a new project in the folder vendor, adds the library as README.md says to, and goes there.
# The project's src/main.stet imports the library, and the caller appends the rest.
enter_new_vendor() {
  rm -rf vendor
  stet new vendor tool empty
  cd vendor
  stet add "$project" exchange/opening_price
  echo '  may use Random' >> package.stet
  echo 'import exchange/opening_price { Book, Order }' > src/main.stet
}
