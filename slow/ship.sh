#!/bin/sh
# Adds this package to new projects as README.md says, releases them, and runs what was released.
#
# A user's project checks the package's guards again, and may reject one that passes here, even
# under `stet release`. So no test or proof inside the package can stand in for this.
#
# The programs are the examples in README.md and in the pages in slow/ship/. An example is the
# `stet` block under a heading, and the `text` block under that heading is what it has to print.
set -eu

package=$(cd "$(dirname "$0")/.." && pwd)
readme=$package/README.md
programs=$package/slow/ship/programs.md
calls=$package/slow/ship/calls.md
functions=$package/slow/ship/functions.md

work=$(mktemp -d)
trap 'rm -rf "$work"' EXIT
failures=0

# Runs a command, which has to succeed and print no error.
passes() {
  if "$@" >"$work/log" 2>&1 </dev/null && ! grep -q 'error:' "$work/log"; then return; fi
  cat "$work/log"
  return 1
}

report_failure() {
  echo "FAILED: $1"
  failures=$((failures + 1))
}

# `examples PAGE` prints the heading of each example, and fails if there are none.
examples() {
  awk '/^#+ / { heading = $0 } $0 == "```stet" { print heading }' "$1" | grep .
}

# `block LANGUAGE PAGE HEADING` prints the block of that language under the heading.
block() {
  awk -v language="$1" -v wanted="$3" '
    /^#+ / { heading = $0 }
    /^```/ { inside = heading == wanted && $0 == "```" language; next }
    inside
  ' "$2"
}

# `ships PAGE HEADING [KIND]` releases an example in a new project, and checks what it prints. KIND
# is a heading in functions.md, whose functions are added to the program.
ships() {
  name="$(basename "$1") $2${3:+ $3}"
  cd "$work"
  rm -rf user
  passes stet new user tool empty
  cd user
  passes stet add "$package" stats/ars || report_failure "$name: adding the package"
  block stet "$1" "$2" >src/main.stet
  if [ $# -eq 3 ]; then block stet "$functions" "$3" >>src/main.stet; fi
  if ! passes stet release; then
    report_failure "$name: the release"
    return
  fi

  printed=$(out/main) || printed="$printed (exit code $?)"
  if [ "$printed" = "$(block text "$1" "$2")" ]; then
    echo "released: $name"
  else
    report_failure "$name: got $printed"
  fi
}

# Headings have spaces, so the lists below are only split into lines.
IFS='
'
set -f

for page in "$readme" "$programs"; do
  headings=$(examples "$page") || report_failure "$page has no examples"
  for heading in $headings; do ships "$page" "$heading"; done
done

headings=$(examples "$calls") || report_failure "$calls has no examples"
kinds=$(examples "$functions") || report_failure "$functions has no examples"
for heading in $headings; do
  for kind in $kinds; do ships "$calls" "$heading" "$kind"; done
done

# A call that's added to README.md's table needs a program in calls.md too.
documented=$(sed -n '/^| Call |/,/^$/p' "$readme" | grep -oE '[a-z_]+\(') ||
  report_failure "README.md has no table of calls"
for call in $documented; do
  grep -qF ".$call" "$calls" || report_failure "no program calls $call)"
done

echo "$failures failures"
[ "$failures" -eq 0 ]
