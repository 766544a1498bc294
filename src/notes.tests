// A [private note] is the adviser's alone, and is never lost.
import ./bookings
import ./helpers { today }
import ./plan
import ./sheet
import ./trip

const opening = "Leave London on 3 May 2027 and fly to Porto.\n"

// The plan and then the bookings, as they're printed.
fn documents(text: Str) -> Text {
  found = trip.read(text, today)
  plan.printed(found) + sheet.printed(bookings.lines(found))
}

test "the customer doesn't see a note that's inside a name, or has brackets of its own" {
  stay = each(
    "One night at the Hotel [markup 40%] Infante.",
    "One night at the Hotel Infante. [Net rate [code X1] is 80. Offer two nights in Faro.]",
  )
  expect documents(opening + stay) == documents("{opening}One night at the Hotel Infante.")
}

test "I'm told if a note isn't closed on its line" {
  expect documents("{opening}One night. [A difficult client.\nThe markup is 40%.]")
    .contains("Line 2: This [ isn't closed on its line")
}
