// "Boat trip on 4 May" is an event.
import ../bookings
import ./support { activities_in, after_porto, trip_after_porto }

test "a boat trip on a date is an event" {
  text = "Boat trip on 4 May.\nFly home."
  expect after_porto(text) == after_porto("Fly home.")
  expect bookings.lines(trip_after_porto(text)).last()?.text
    == "Tue 4 May  Boat trip on 4 May.  pinned"
}

// Each has a place for its RIDE.
const dated_rides = [
  "RIDE on 4 May.",
  "A RIDE on 9 May.",
  "4 May: take the RIDE at 10.",
  "RIDE, booked for 5 May.",
  "RIDE in Porto, 4-5 May.",
  "RIDE from Porto on 4 May.",
  "RIDE on 4 May, then fly to Rome.",
  "RIDE on 6 May, fly to Rome.",
  "Two more nights, RIDE on 7 May.",
  "Fly to Rome, RIDE on 7 May. Two nights.",
  "Fly to Rome. RIDE booked for 7 May. Two nights.",
]

test "a trip on a date that goes nowhere reads as a tour does" {
  (text, way) =
    (each(dated_rides), each("boat", "coach", "train", "ferry", "sailing", "car", "cycle"))
  (ride, tour) = (text.replace("RIDE", "{way} trip"), text.replace("RIDE", "{way} tour"))
  expect after_porto("{ride}\nFly home.") == after_porto("{tour}\nFly home.")
  expect activities_in(ride) == 1
}

test "a trip that goes somewhere, or takes a night, is still a step" {
  (text, same) = each(
    ("Boat trip to Vigo on 6 May.", "Boat to Vigo on 6 May."),
    ("Overnight boat trip on 6 May.", "Overnight boat on 6 May."),
    ("Return trip on 7 May.", "7 May."),
    ("Boat trip from Porto on Tuesday.", "Leave Porto on Tuesday."),
  )
  expect after_porto(text) == after_porto(same) and activities_in(text) == 0
}

test "a boat trip from a place that I haven't reached is flagged" {
  expect after_porto("Boat trip from Lisbon on 4 May.") == after_porto("Leave Lisbon.")
}
