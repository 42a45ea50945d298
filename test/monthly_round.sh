#!/bin/sh
# Builds the monthly round that README.md prints, and runs it on the real disk.
set -e

mkdir -p tmp
work=$(mktemp -d "$PWD/tmp/round.XXXXXX")
trap 'rm -r "$work"' EXIT

awk '/^This is a monthly round/ { found = 1 } found && /^```$/ { exit }
  inside { print } found && /^```stet$/ { inside = 1 }' README.md |
  sed 's|acme/journal|journal|' > "$work/round.stet"

cat > "$work/commit.stet" <<'END'
import grants
import journal { Entry, Journal }

// Commits some entries of 100,000 bytes, by an actor whose name has three letters.
fn main() {
  [count, actor] = Env.args() else panic("it takes a count and an actor")
  var audit = Journal.open(grants.writable("audit"), 1 << 20)
  for _ in 0..(count.to_int() else panic("the count should be a number")) {
    _ = audit.append(Entry { actor: "{actor}", change: "x".repeat(99_961), time: Clock.now() })
  }
}
END

for program in round commit; do
  stet build "$work/$program.stet" --dev -o "$work/$program" > "$work/output" 2>&1 ||
    { cat "$work/output"; exit 1; }
done

fail() { echo "$trial: $1"; exit 1; }
round() { "$work/round" 2> "$work/output"; }
commit() { "$work/commit" "$@"; }
contents() { ls -A archive; cksum archive/* seals/* audit/*.journal 2>&1 || true; }
sizes() { for file in "$@"; do printf '%s ' $(wc -c < "$file"); done; }

expect_round() { round || fail "the round failed: $(cat "$work/output")"; }

# The round has to fail, name this file, and change nothing.
expect_refusal() {
  before=$(contents)
  if round; then fail "the round succeeded"; fi
  grep -q "$1" "$work/output" || fail "the round didn't name $1: $(cat "$work/output")"
  [ "$(contents)" = "$before" ] || fail "the round changed a file"
}

# Each trial starts with 25 entries, of which a round has archived the 20 in files 1 and 2.
start() {
  trial=$1
  cd "$work"
  rm -rf trial
  cp -R first trial
  cd trial
}

trial="the first round"
mkdir -p "$work/first/archive" "$work/first/seals"
cd "$work/first"
printf 'seal1 0 1 0 %064d\n' 0 > seals/seals.txt
expect_round
commit 25 ann
expect_round
[ "$(sizes archive/*)" = "1000000 1000000 " ] || fail "files 1 and 2 weren't archived"

start "the next month"
commit 10 ann
expect_round
tail -n 1 seals/seals.txt | grep -q '^seal1 35 4 500000 ' || fail "the seal is wrong"
[ "$(sizes archive/*)" = "1000000 1000000 1000000 " ] || fail "file 3 wasn't archived"
[ "$(echo audit/*.journal)" = audit/00000004.journal ] || fail "the live files are wrong"

start "part of a file is copied back"
head -c 300000 archive/00000001.journal > audit/00000001.journal
expect_refusal 00000001.journal
rm audit/00000001.journal
expect_round

start "the live folder is lost"
rm -r audit
commit 35 bob
expect_refusal '0000000[12].journal'
