#!/bin/sh
# Follows README.md as a new user would: builds each of its programs, as it's printed, in a new
# project, and runs the first three. monthly_round.sh runs the other two.
set -e

package=$PWD
work=$(mktemp -d)
trap 'rm -rf "$work"' EXIT
cd "$work"

fail() { echo "$1"; exit 1; }
quietly() { "$@" > "$work/output" 2>&1 || fail "$(cat "$work/output")"; }

awk '/^```$/ { inside = 0 } inside { print > (count ".stet") }
  /^```stet$/ { inside = 1; count++ }' "$package/README.md"
[ "$(echo *.stet)" = "1.stet 2.stet 3.stet 4.stet 5.stet" ] || fail "README.md's programs changed"

quietly stet new myapp tool empty
cd myapp
quietly stet add "$package" acme/journal
cp package.stet "$work/as_added"

# Builds a program with just the limit that README.md gives for it.
build() {
  grep -q "\`$2\`" "$package/README.md" || fail "README.md doesn't give the limit: $2"
  awk -v limit="$2" '{ print } /^limits / { print "  " limit }
    /^package acme\/journal / { print "  may use files" }' "$work/as_added" > package.stet
  cp "$work/$1.stet" src/main.stet
  quietly stet build --dev -o "$work/$1"
}

for program in 1 2 3; do build $program "may edit audit"; done
build 4 "may edit audit, archive, seals"
build 5 "may read whole, seals"

mkdir "$work/empty"
cd "$work/empty"
line="^[0-9-]*T[0-9:.]*Z ann raised bo's limit to 500\$"
../1 > ../once
../1 > ../twice
[ "$(grep -c "$line" ../once) $(wc -l < ../once)" = "1 1" ] || fail "it printed: $(cat ../once)"
[ "$(grep -c "$line" ../twice) $(wc -l < ../twice)" = "2 2" ] || fail "it printed: $(cat ../twice)"
head -n 1 ../twice | cmp - ../once || fail "the first entry has changed"

../2 > ../salvaged
cmp ../salvaged ../twice || fail "the salvage gave: $(cat ../salvaged)"
../3 > ../removed
[ ! -s ../removed ] || fail "the list of removals gave: $(cat ../removed)"
