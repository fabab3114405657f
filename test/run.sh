#!/bin/sh
# Tests the output and exit codes of the built program, $PROGRAM. It runs in an empty folder.
set -eu

# Runs a command, saves what it prints in the files out and err, and checks its exit code.
expect_exit() {
  expected_code=$1
  shift
  code=0
  "$@" > out 2> err || code=$?
  if [ "$code" != "$expected_code" ]; then
    echo "$*: expected exit code $expected_code, but got $code: $(cat err)"
    exit 1
  fi
}

expect_text() {
  grep -qF -- "$2" "$1" || { echo "expected '$2' in $1, but got: $(cat "$1")"; exit 1; }
}

printf 'factor rain: low high\n  1/4 3/4\nask rain\ncase any:\n' > rain.network
expect_exit 0 "$PROGRAM" compile rain.network
expect_text out 'rain=low    25.0%  1/4'

# A program that's saved to standard output can be run.
"$PROGRAM" compile rain.network -o /dev/stdout > piped.program 2> err
expect_exit 0 "$PROGRAM" run piped.program
expect_text out 'rain=low    25.0%  1/4'

# However --out is named, and wherever standard output leads, the program arrives by itself, and the
# report is printed once somewhere else.
"$PROGRAM" compile rain.network -o rain.program > rain.report
ln -s /dev/stdout link
for name in plain out /dev/stdout /dev/fd/1 link; do
  for route in file pipe; do
    # Two writers of one file, cat and the tool, would race.
    [ "$name $route" != 'out pipe' ] || continue
    case $route in
      file) expect_exit 0 "$PROGRAM" compile rain.network -o $name ;;
      pipe) "$PROGRAM" compile rain.network -o $name 2> err | cat > out ;;
    esac
    case $name in
      plain) cmp plain rain.program && cat out err | cmp - rain.report ;;
      *) cmp out rain.program && cmp err rain.report ;;
    esac || { echo "-o $name, with standard output to a $route"; exit 1; }
  done
done

sed 's|3/4|2/4|' rain.network > short.network
expect_exit 1 "$PROGRAM" compile short.network
expect_text err 'short.network:2: this row of rain totals 3/4, and not 1'

expect_exit 2 "$PROGRAM" compile missing
expect_text err 'no such file or folder'

expect_exit 0 "$PROGRAM" --help
expect_text out usage
