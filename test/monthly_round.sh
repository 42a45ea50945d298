#!/bin/sh
# Builds the monthly round that README.md prints, and runs it on the real disk.
set -e

mkdir -p tmp
work=$(mktemp -d "$PWD/tmp/round.XXXXXX")
trap 'rm -r "$work"' EXIT

# Prints the first program that follows these words in README.md.
program_after() {
  awk -v words="$1" 'index($0, words) { found = 1 } found && /^```$/ { exit }
    inside { print } found && /^```stet$/ { inside = 1 }' README.md |
    sed 's|acme/journal|journal|'
}

program_after "This is a monthly round" > "$work/round.stet"
program_after "To show that the trail is whole" > "$work/check_all.stet"

cat > "$work/commit.stet" <<'END'
import grants
import journal { Entry, Journal }

// Commits some entries of 100,000 bytes, by an actor whose name has three letters.
fn main() {
  [count, actor] = Env.args() else panic("it takes a count and an actor")
  var audit = Journal.open(grants.writable("audit"), 1 << 20)
  for _ in 0..(count.to_int() else panic("the count should be a number")) {
    _ = audit.append(Entry { actor: "{actor}", change: "x".repeat(99_961), time: Clock.now() })
  }
}
END

for program in round check_all commit; do
  stet build "$work/$program.stet" --dev -o "$work/$program" > "$work/output" 2>&1 ||
    { cat "$work/output"; exit 1; }
done

fail() { echo "$trial: $1"; exit 1; }
round() { "$work/round" 2> "$work/output"; }
commit() { "$work/commit" "$@"; }
contents() { ls -A archive; cksum archive/* seals/* audit/*.journal 2>&1 || true; }
sizes() { for file in "$@"; do printf '%s ' $(wc -c < "$file"); done; }

expect_round() { round || fail "the round failed: $(cat "$work/output")"; }

check_all() {
  rm -rf whole
  mkdir whole
  cp archive/* audit/*.journal whole
  "$work/check_all" > "$work/output" 2>&1
}

# The round has to fail, name this file, and change nothing.
expect_refusal() {
  before=$(contents)
  if round; then fail "the round succeeded"; fi
  grep -q "$1" "$work/output" || fail "the round didn't name $1: $(cat "$work/output")"
  [ "$(contents)" = "$before" ] || fail "the round changed a file"
}

# Each trial starts with 25 entries, of which a round has archived the 20 in files 1 and 2.
start() {
  trial=$1
  cd "$work"
  rm -rf trial
  cp -R first trial
  cd trial
}

trial="the first round"
mkdir -p "$work/first/archive" "$work/first/seals"
cd "$work/first"
printf 'seal1 0 1 0 %064d\n' 0 > seals/seals.txt
expect_round
commit 25 ann
expect_round
[ "$(sizes archive/*)" = "1000000 1000000 " ] || fail "files 1 and 2 weren't archived"

start "the next month"
commit 10 ann
expect_round
tail -n 1 seals/seals.txt | grep -q '^seal1 35 4 500000 ' || fail "the seal is wrong"
[ "$(sizes archive/*)" = "1000000 1000000 1000000 " ] || fail "file 3 wasn't archived"
[ "$(echo audit/*.journal)" = audit/00000004.journal ] || fail "the live files are wrong"
check_all || fail "the check of all the seals failed: $(cat "$work/output")"

start "a file is a link"
commit 10 ann
mkdir audit/2026
mv audit/00000003.journal audit/2026
ln -s 2026/00000003.journal audit
expect_round
cmp archive/00000003.journal audit/2026/00000003.journal || fail "file 3 wasn't archived"
[ "$(echo audit/*.journal)" = audit/00000004.journal ] || fail "the live files are wrong"

start "part of a file is copied back"
head -c 300000 archive/00000001.journal > audit/00000001.journal
expect_refusal 00000001.journal
rm audit/00000001.journal
expect_round

start "the live folder is lost"
rm -r audit
commit 35 bob
expect_refusal '0000000[12].journal'

# Whichever name is in both folders, and whatever either one has under it. Files 3 and 4 are live,
# and the round wouldn't archive file 4.
for file in 1 2 3 4; do
  for live in same empty longer link broken_link; do
    for archived in whole broken_link; do
      start "file $file, $live in the live folder and $archived in the archive"
      commit 10 ann
      name=0000000$file.journal
      if [ $file -le 2 ]; then cp archive/$name audit; else cp audit/$name archive; fi
      case $live in
        empty) : > audit/$name ;;
        longer) printf AUD1 >> audit/$name ;;
        link) mv audit/$name audit/kept && ln -s kept audit/$name ;;
        broken_link) ln -sf nowhere audit/$name ;;
      esac

      if [ $archived = broken_link ]; then ln -sf nowhere archive/$name; fi
      expect_refusal $name
    done
  done
done

start "entries are damaged before the first round"
mv archive/* audit
printf 'seal1 0 1 0 %064d\n' 0 > seals/seals.txt
printf y | dd of=audit/00000001.journal bs=1 seek=500 conv=notrunc 2> /dev/null
for _ in 1 2; do expect_refusal '00000001.journal" is damaged at byte 0'; done

blank=$(printf 'seal1 0 2 0 %064d' 0)
echo "$blank" >> seals/seals.txt
expect_round
tail -n 1 seals/seals.txt | grep -q '^seal1 15 3 500000 ' || fail "the seal is wrong"
[ "$(sizes archive/*)" = "1000000 1000000 " ] || fail "files 1 and 2 weren't archived"
if check_all; then fail "the check of all the seals passed"; fi
grep -q "$blank\" is broken" "$work/output" || fail "the check said: $(cat "$work/output")"

# The seals from the blank one on can still be checked by themselves.
tail -n 2 seals/seals.txt > seals/later
mv seals/later seals/seals.txt
check_all || fail "the check of the later seals failed: $(cat "$work/output")"

start "the newest file is damaged"
commit 2 ann
printf y | dd of=audit/00000003.journal bs=1 seek=500500 conv=notrunc 2> /dev/null
expect_refusal '00000003.journal" is damaged at byte 500000'
: > audit/00000004.journal
printf 'seal1 0 4 0 %064d\n' 0 >> seals/seals.txt
commit 1 ann
expect_round
tail -n 1 seals/seals.txt | grep -q '^seal1 1 4 100000 ' || fail "the seal is wrong"
[ "$(sizes archive/*)" = "1000000 1000000 700000 " ] || fail "file 3 wasn't archived"

start "other names are in both folders"
touch archive/journal.lock archive/notes.journal audit/notes.journal
expect_round

# The round waits to read its seals from a pipe, and the file is copied back meanwhile.
start "a file is copied back during the round"
before=$(cksum archive/*)
mv seals/seals.txt seals/held
mkfifo seals/seals.txt
timeout 60 sh -c 'exec > seals/seals.txt
  head -c 300000 archive/00000001.journal > audit/00000001.journal
  mv seals/held seals/seals.txt
  cat seals/seals.txt' &
if round; then fail "the round succeeded"; fi
wait
grep -q 00000001.journal "$work/output" || fail "the round didn't name file 1"
[ "$(cksum archive/*)" = "$before" ] || fail "the round changed the archive"
