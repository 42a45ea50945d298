#!/bin/sh
# A program that drops a reservation, or finishes one twice, mustn't build.
set -e

mkdir -p tmp
work=$(mktemp -d tmp/misuse.XXXXXX)
trap 'rm -r "$work"' EXIT

builds() {
  cat > "$work/main.stet" <<END
import grants
import journal { Entry, Journal }

fn main() {
  var audit = Journal.open(grants.writable("audit"), 100)
  _ = audit.append(Entry { actor: "ann", change: "signed in", time: Clock.now() })
  reservation = audit.reserve(Entry { actor: "ann", change: "paid", time: Clock.now() })
  $1
}
END
  stet build "$work/main.stet" --dev -o "$work/main" > "$work/output" 2>&1
}

is_refused() {
  if builds "$1"; then echo "this shouldn't build: $1"; exit 1; fi
  grep -q "$2" "$work/output" || { cat "$work/output"; exit 1; }
}

builds 'reservation.abandon()' || { cat "$work/output"; exit 1; }
is_refused 'if Clock.now() > Moment.epoch() { reservation.abandon() }' not-finished
is_refused 'audit.replay((_, _) => {}); reservation.abandon()' not-finished
is_refused 'reservation.abandon(); _ = audit.commit(reservation)' use-after-move
