#!/bin/sh
# Has the built program, $PROGRAM, watch two real parallel builds. It runs in an empty folder.
set -e

if ! command -v gcc > /dev/null; then
  echo "this needs gcc" > "$SKIP_FILE"
  exit 0
fi

expect_line() {
  grep -q -- "$1" report || { echo "expected '$1' in:"; cat report; exit 1; }
}

# Builds in the folder $1, with the clock at $2 and the sources in the order that follows.
build() (
  cd "$1"
  export TMPDIR="$PWD/tmp" SOURCE_DATE_EPOCH="$2"
  shift 2
  for unit in "$@"; do gcc -c "$unit.c" & done
  wait
  printf '%s\n' "$@" > units
  echo "prefix=$PWD/install" > config
  tar -cf source.tar --mtime="@$SOURCE_DATE_EPOCH" lexer.c
  od -An -N16 -tx8 /dev/urandom > key
)

for folder in one second; do
  mkdir -p $folder/tmp
  echo 'int lex(void) { return 1; }' > $folder/lexer.c
  echo 'int parse(void) { return 2; }' > $folder/parser.c
  echo 'const char *built = __DATE__;' > $folder/version.c
done

"$PROGRAM" watch one second store > report 2> log &
watcher=$!
trap 'kill $watcher 2> /dev/null || true' EXIT
until grep -qs watching log; do
  kill -0 $watcher
  sleep 0.05
done

build one 1700000000 lexer parser version &
first=$!
build second 1800000000 version parser lexer
wait $first

kill $watcher
code=0
wait $watcher || code=$?
test "$code" = 1

expect_line 'version.o: embedded dates$'
expect_line 'units: reordered lines$'
expect_line 'config: embedded paths$'
expect_line 'source.tar: embedded dates$'
expect_line '^The first unexplained bytes are in key$'

# gcc doesn't wait for the watcher, so on a starved machine its assembly may rightly be unseen.
if ! grep -q '^Unseen' report; then
  expect_line '^The builds first diverge at tmp/cc.*\.s ~ tmp/cc.*\.s$'
  expect_line '^Pairs: 4 matching, 6 disagreeing$'
fi

"$PROGRAM" report store | cmp - report
