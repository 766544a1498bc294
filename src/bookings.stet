// The adviser's sheet: check-in and checkout dates, the journeys, the activities, and what's still
// wrong.
import unicode
import ./calendar { short, with_year }
import ./entry { Entry }
import ./plan
import ./problem { Flag }
import ./route { Place }
import ./schedule { Bed, Slot }
import ./sheet { Line }
import ./trip { Trip }
import ./words

pub fn lines(trip: Trip) -> List<Line> {
  // It ends with every problem.
  claim result.size > trip.flags.size
  claim every at, flag in trip.flags {
    result[result.size - trip.flags.size + at] == flag_line(trip, flag)
  }

  var counted = List.filled(trip.schedule.slots.size, 0)
  for night in trip.schedule.nights {
    if night.bed is not :nowhere { counted[night.slot] += 1 }
  }

  departure = trip.schedule.departure
  var all: List<Line> = [Line { text: "From {with_year(departure)}. {totals(trip)}." }]
  add_table(
    edit all,
    "Stays",
    ["Place", "Check-in", "Checkout", "Nights"],
    rows_of(trip, :stay, counted),
  )
  add_table(
    edit all,
    "Journeys",
    ["Route", "Leaves", "Arrives", "Nights"],
    rows_of(trip, :journey, counted),
  )
  add_table(edit all, "Activities", ["Date", "What"], activity_rows(trip))
  if not trip.flags.is_empty() {
    all += [sheet.blank, Line { text: "To settle", tone: :heading }]
  }

  for flag in trip.flags { all.push(flag_line(trip, flag)) }

  all
}

fn flag_line(trip: Trip, flag: Flag) -> Line {
  number = trip.paragraphs[flag.paragraph].line + 1
  Line { text: "Line {number}: {flag.problem.message(trip.schedule.departure)}", tone: :problem }
}

// `counted` has, for each slot, how many of its nights the trip still spends there.
fn rows_of(trip: Trip, bed: Bed, counted: [Int]) -> List<List<Text>> {
  // Each step with this bed has one row, in order, with its own first day, last day and nights.
  spec listed = trip.schedule.slots.filter(slot => slot.step.bed == bed)
  claim result.size == listed.size
  claim every at, slot in listed {
    result[at].size == 5
      and result[at][1] == short(slot.start, trip.schedule.departure)
      and result[at][2] == short(slot.end, trip.schedule.departure)
      and result[at][3] == "{slot.step.nights}"
  }

  var rows = List<List<Text>>()
  for index, slot in trip.schedule.slots {
    if slot.step.bed != bed { continue }
    rows.push([
      if bed is :stay { lodging_of(trip.step(index)) } else { route_of(trip.step(index)) },
      short(slot.start, trip.schedule.departure),
      short(slot.end, trip.schedule.departure),
      "{slot.step.nights}",
      remarks(slot, counted[index]),
    ])
  }

  rows
}

// They're by date, and then in the order written.
fn activity_rows(trip: Trip) -> List<List<Text>> {
  var rows = List<List<Text>>()
  for activity in trip.activities.sorted_by(each => each.day else 0) {
    day = activity.day else continue
    typed = trip.paragraphs[activity.paragraph].text[activity.start..activity.end]
    rows.push([
      short(day, trip.schedule.departure),
      plan.as_sentence(words.without_notes(typed)).words().list().join(" "),
      if activity.pins.is_empty() { "" } else { "pinned" },
    ])
  }

  rows
}

fn lodging_of(stay: Entry) -> Text {
  "{name_of(stay.position.after)}{stay.clause.lodging.map(name => ", {name}") else ""}"
}

fn route_of(journey: Entry) -> Text {
  from = journey.clause.origin else name_of(journey.position.before)
  to = if journey.has_destination() { name_of(journey.position.after) } else { "?" }
  "{from} to {to}"
}

// As in "6 nights: 5 in stays, 1 traveling".
pub fn totals(trip: Trip) -> Text {
  if trip.schedule.nights.is_empty() { return "No nights yet" }
  counts = [
    (trip.schedule.count(:stay), "in stays"),
    (trip.schedule.count(:journey), "traveling"),
    (trip.schedule.count(:nowhere), "with nowhere to sleep"),
  ]
  parts = counts.filter(count => count.0 > 0).map(((count, how)) => "{count} {how}")
  "{problem.nights(trip.schedule.nights.size)}: {parts.join(", ")}"
}

// `counted` is how many of the step's nights the trip still spends there.
fn remarks(slot: Slot, counted: Int) -> Text {
  var parts = List<Text>()
  if slot.step.pin is not none { parts.push("pinned") }
  if counted < slot.step.nights { parts.push("{slot.step.nights - counted} in a clash") }
  parts.join(", ")
}

fn name_of(place: Place?) -> Text { place?.name else "?" }

fn add_table(
  edit all: List<Line>,
  title: Str,
  take columns: List<Text>,
  take rows: List<List<Text>>,
) {
  if rows.is_empty() { return }
  rows.insert(0, columns)
  all += [sheet.blank, Line { text: title, tone: :heading }]
  for row in unicode.format_table(rows, [:left, :left, :left, :right]).lines() {
    all.push(Line { text: row.trim_end(), tone: :table })
  }
}
