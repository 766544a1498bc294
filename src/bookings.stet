// The adviser's sheet: check-in and checkout dates, the journeys, and what's still wrong.
import unicode
import ./calendar { short, with_year }
import ./problem
import ./route { Place }
import ./schedule { Slot }
import ./sheet { Line }
import ./trip { Trip }

pub fn lines(trip: Trip) -> List<Line> {
  var counted = List.filled(trip.schedule.slots.size, 0)
  for night in trip.schedule.nights {
    if night.bed is not :nowhere { counted[night.slot] += 1 }
  }

  departure = trip.schedule.departure
  var stays: List<List<Text>> = [["Place", "Check-in", "Checkout", "Nights"]]
  var journeys: List<List<Text>> = [["Route", "Leaves", "Arrives", "Nights"]]
  for index, slot in trip.schedule.slots {
    entry = trip.step(index)
    dates = [
      short(slot.start, departure),
      short(slot.end, departure),
      "{slot.step.nights}",
      remarks(slot, counted[index]),
    ]
    if slot.step.bed is :stay {
      lodging = entry.clause.lodging.map(name => ", {name}") else ""
      stays.push(["{name_of(entry.position.after)}{lodging}"] + dates)
    } else if slot.step.bed is :journey {
      from = entry.clause.origin else name_of(entry.position.before)
      to = if entry.has_destination() { name_of(entry.position.after) } else { "?" }
      journeys.push(["{from} to {to}"] + dates)
    }
  }

  var all: List<Line> = [Line { text: "From {with_year(departure)}. {totals(trip)}." }]
  add_table(edit all, "Stays", stays)
  add_table(edit all, "Journeys", journeys)
  if not trip.flags.is_empty() {
    all += [sheet.blank, Line { text: "To settle", tone: :heading }]
  }

  for flag in trip.flags {
    message = flag.problem.message(trip.schedule.departure)
    all.push(Line { text: "Line {flag.paragraph + 1}: {message}", tone: :problem })
  }

  all
}

// As in "6 nights: 5 in stays, 1 traveling".
pub fn totals(trip: Trip) -> Text {
  if trip.schedule.nights.is_empty() { return "No nights yet" }
  counts = [
    (trip.schedule.count(:stay), "in stays"),
    (trip.schedule.count(:journey), "traveling"),
    (trip.schedule.count(:nowhere), "with nowhere to sleep"),
  ]
  parts = counts.filter(count => count.0 > 0).map(((count, how)) => "{count} {how}")
  "{problem.nights(trip.schedule.nights.size)}: {parts.join(", ")}"
}

// `counted` is how many of the step's nights the trip still spends there.
fn remarks(slot: Slot, counted: Int) -> Text {
  var parts = List<Text>()
  if slot.step.pin is not none { parts.push("pinned") }
  if counted < slot.step.nights { parts.push("{slot.step.nights - counted} in a clash") }
  parts.join(", ")
}

fn name_of(place: Place?) -> Text { place?.name else "?" }

// The first row has the columns' titles.
fn add_table(edit all: List<Line>, title: Str, rows: [List<Text>]) {
  if rows.size == 1 { return }
  all += [sheet.blank, Line { text: title, tone: :heading }]
  for row in unicode.format_table(rows, [:left, :left, :left, :right]).lines() {
    all.push(Line { text: row.trim_end(), tone: :table })
  }
}
