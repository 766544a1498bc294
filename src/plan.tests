import time
import ./drawn { Drawn, Meant, after, shown }
import ./helpers { iberia, today }

fn plan_of(text: Str) -> Text { printed(trip.read(text, today)) }

test "the plan has each day, the adviser's words and no private notes" {
  expect plan_of(iberia) == """
    The Rossis in Iberia

    Day 1: Mon 3 May 2027
      Leave London on 3 May 2027 and fly to Porto.
      Three nights in Porto at the Infante. Don't miss the port lodges.
      Night at Infante in Porto (1 of 3).

    Day 2: Tue 4 May 2027
      Night at Infante in Porto (2 of 3).

    Day 3: Wed 5 May 2027
      Night at Infante in Porto (3 of 3).

    Day 4: Thu 6 May 2027
      Check out of Infante in Porto.
      Overnight train to Madrid.
      Night on the way to Madrid.

    Day 5: Fri 7 May 2027
      Arrive in Madrid.
      Two nights in Madrid, booked from 7 May.
      Night in Madrid (1 of 2).

    Day 6: Sat 8 May 2027
      Night in Madrid (2 of 2).

    Day 7: Sun 9 May 2027
      Check out in Madrid.
      Fly home.


    """
}

test "a sentence that spans several days is shared among them" {
  page = plan_of("Fly to Porto on 3 May 2027 for two nights, with fado on 4 May, then fly to Rome.")
  expect page.contains("3 May 2027\n  Fly to Porto on 3 May 2027 for two nights.\n")
  expect page.contains("4 May 2027\n  With fado on 4 May.\n")
  expect page.contains("Check out in Porto.\n  Then fly to Rome.\n")
}

test "a paragraph of plain prose goes with the stay before it" {
  expect plan_of(iberia.replace("Fly home", "See the Prado.\nFly home"))
    .contains("from 7 May.\n  See the Prado.\n")
}

test "the customer is told of gaps and clashes" {
  short = plan_of(iberia.replace("Three nights", "One night"))
  expect short.contains("a draft, with 1 problem") and short.count("Nowhere to sleep") == 2
  expect plan_of(iberia.replace("Three nights", "Five nights")).contains("! Clash of 2 days")
}

test "a booking that's pinned outside the trip is still on its date" {
  expect plan_of("{iberia} Opera on 12 May.")
    .contains("Outside the trip: Wed 12 May 2027\n  Opera on 12 May.")
}

test "the plan has one line for each night" (first: u8, pin: time.Day, second: u8) {
  text = "Leave on 9 May 2027. {first} nights. Sleeper to Vigo on {pin} May. {second} nights."
  lines = plan_of(text).lines()
  expect lines.count(line => line.starts_with("  Night") or line.contains("Nowhere to sleep"))
    == max(pin + 1 + second - 9, 0)
}

test "an empty text has an empty plan" { expect plan_of("") == "" }

fn texts(lines: [Line], tone: sheet.Tone) -> List<Text> {
  lines.filter(line => line.tone == tone).map(line => line.text)
}

// What the plan should add to the adviser's words on this day: what ends, and then the night's bed.
fn beds_on(meant: Meant, day: Day) -> List<Text> {
  var lines = List<Text>()
  if meant.step_at(day - 1) is some(index) and meant.step_at(day) != index {
    step = meant.steps[index]
    place = after(" in", step.place)
    if step.bed is :stay {
      lines.push("Check out{if step.has_lodging { " of Ritz" } else { "" }}{place}.")
    }

    if step.bed is :journey and step.end == day { lines.push("Arrive{place}.") }
  }

  step = meant.steps[meant.step_at(day) else return lines]
  nights = step.end - step.start
  count = if nights > 1 { " ({day - step.start + 1} of {nights})" } else { "" }
  lodging = if step.has_lodging { " at Ritz" } else { "" }
  match step.bed {
    :stay => lines.push("Night{lodging}{after(" in", step.place)}{count}.")
    :journey => lines.push("Night on the way{after(" to", step.place)}{count}.")
    :nowhere => {}
  }

  lines
}

test "each day of the plan has its own date, words, bed and clashes" (drawn: Drawn) {
  meant = drawn.meant()
  found = trip.read(meant.text, today)
  plan = Plan(found)
  days = meant.days_around().filter(
    day => meant.departure <= day <= meant.end or meant.sentences.any(said => said.0 == day)
  )
  expect plan.section_count() == days.size + 1

  for index, day in days {
    lines = plan.section(found, index + 1)
    is_in_trip = meant.departure <= day <= meant.end
    label = if is_in_trip { "Day {day - meant.departure + 1}" } else { "Outside the trip" }
    expect texts(lines, :heading) == ["{label}: {shown(day)} {time.Date.from_day_number(day).year}"]
    expect texts(lines, :plain).join(" ").trim()
      == meant.sentences.filter(said => said.0 == day).map(said => said.1).join(" ")
    expect texts(lines, :derived) == beds_on(meant, day)

    var warnings = meant.problems.filter_map(((_, problem)) => match problem {
      :clash(count, pin, _) | :missed_event(count, pin, _, _) if pin == day =>
        "! Clash of {count.with_noun("day", "days")}"
      else => none
    })

    if meant.bed_at(day) == :nowhere { warnings.push("! Nowhere to sleep tonight.") }
    expect texts(lines, :problem).map(text => copy text.cut(':').0) == warnings
  }

  has_gap = days.any(day => meant.bed_at(day) == :nowhere)
  expect printed(found).contains("This is a draft") == (has_gap or not meant.problems.is_empty())
}

test "a heading is on the day of what it heads" {
  page = plan_of(iberia.replace("Overnight train", "# Madrid\nOvernight train"))
  expect page.contains("Check out of Infante in Porto.\n  Madrid\n  Overnight train to Madrid.")
}

test "a heading comes just before the paragraph that follows it" (drawn: Drawn, place: u8) {
  paragraphs = drawn.meant().text.lines()
  at = place % paragraphs.size
  heading = each("# Onward", "\n# Onward\n", "# Part two\n# Onward")
  page = plan_of("{paragraphs[..at].join("\n")}\n{heading}\n{paragraphs[at..].join("\n")}")

  // One that comes before the trip's first step is its title.
  if paragraphs[..at].all(
    text => text.split('.').all(said => said.is_blank() or said.contains("Opera"))
  ) {
    expect page.cut_text("Onward").0.count(": ") == 0
  } else {
    opening = paragraphs[at].trim_prefix("[ok] ").cut('.').0
    expect page.words().list().join(" ").contains("Onward {opening}")
  }
}
