// Keeps an audit trail of payments in ./audit, and then prints all of it. The cap is tiny, so that
// the files roll over at once. Each run adds to the same journal.
import grants
import journal { Entry, Journal, TooLarge }

const cap = 128

data Overdrawn {}

fn withdraw(edit balance: Int, amount: Int) {
  if amount > balance { fail Overdrawn {} }
  balance -= amount
}

fn pay(edit audit: Journal, edit balance: Int, actor: Str, amount: Int, reason: Str) {
  // Reserving comes first, so that a payment that's too large to record isn't made.
  entry = Entry { actor, change: "paid {amount} for {reason}", time: Clock.now() }
  reservation = audit.reserve(entry) catch TooLarge(refusal) {
    Console.print("{actor} was refused: {refusal}")
    return
  }

  withdraw(edit balance, amount) catch _ {
    reservation.abandon()  // Without this line, the program doesn't compile.
    Console.print("{actor} can't pay {amount}, so the entry was abandoned")
    return
  }

  _ = audit.commit(reservation) catch e {
    balance += amount
    fail e
  }
}

fn main() {
  var audit = Journal.open(grants.writable("audit").with_max_file_size(cap), cap)
  var balance = 100
  pay(edit audit, edit balance, "ann", 30, "paper")
  pay(edit audit, edit balance, "bo", 500, "a chair")
  pay(edit audit, edit balance, "cy", 5, "a very ".repeat(20) + "long ladder")
  pay(edit audit, edit balance, "di", 20, "stamps")
  pay(edit audit, edit balance, "ed", 10, "tea")

  audit.replay((entry, at) => {
    Console.print("file {at.file}, byte {at.offset}: {entry.actor} {entry.change}")
  })
}
