import ./drawn { Drawn, Meant, Town, shown }
import ./helpers { iberia, printed_bookings, today }

test "the sheet has each stay's check-in and checkout" {
  expect printed_bookings(iberia) == """
    From Mon 3 May 2027. 6 nights: 5 in stays, 1 traveling.

    Stays
    Place           Check-in   Checkout   Nights
    Porto, Infante  Mon 3 May  Thu 6 May       3
    Madrid          Fri 7 May  Sun 9 May       2  pinned

    Journeys
    Route             Leaves     Arrives    Nights
    London to Porto   Mon 3 May  Mon 3 May       0
    Porto to Madrid   Thu 6 May  Fri 7 May       1
    Madrid to London  Sun 9 May  Sun 9 May       0

    """
}

test "a stay that runs into a pinned booking says how many of its nights do" {
  page = printed_bookings(iberia.replace("Three nights", "Six nights"))
  expect page.contains("Mon 3 May  Sun 9 May       6  2 in a clash")
  expect page.contains("Fri 7 May  Sun 9 May       2  pinned\n")
  expect page.contains("To settle\nLine 5: Clash of 3 days")
}

test "a pinned stay keeps both its dates when another pin overlaps it" {
  page = printed_bookings("Three nights in Porto from 3 May 2027. Fly to Rome on 5 May.")
  expect page.contains("Mon 3 May  Thu 6 May       3  pinned, 1 in a clash")
}

test "gaps are in the totals" {
  expect printed_bookings(iberia.replace("Three nights", "One night"))
    .replace("\n", " ")
    .contains("6 nights: 3 in stays, 1 traveling, 2 with nowhere to sleep.")
}

test "events are listed by date, without their notes or the sentences that follow" {
  text = "{iberia}\nOpera\tin Madrid [net 90] on 8 May. Dress up.\nFado in Porto on 4-5 May"
  expect printed_bookings(text).ends_with("""
    Sun 9 May       0

    Activities
    Date       What
    Tue 4 May  Fado in Porto on 4-5 May.  pinned
    Sat 8 May  Opera in Madrid on 8 May.  pinned

    """)
}

fn town_name(town: Town?) -> Text { town.map(found => copy found.text) else "?" }

// The table of stays or of journeys, with one space between its columns.
fn table_of(meant: Meant, bed: schedule.Bed) -> List<Text> {
  var rows = List<Text>()
  for index, step in meant.steps {
    if step.bed != bed { continue }
    name = if bed is :stay {
      "{town_name(step.place)}{if step.has_lodging { ", Ritz" } else { "" }}"
    } else {
      "{town_name(step.origin else step.before)} to {town_name(step.place)}"
    }

    lost = meant.days_around()
      .count(night => step.start <= night < step.end and meant.step_at(night) != index)
    remark = match (step.is_pinned, lost) {
      (false, 0) => ""
      (true, 0) => " pinned"
      (false, _) => " {lost} in a clash"
      (true, _) => " pinned, {lost} in a clash"
    }

    rows.push("{name} {shown(step.start)} {shown(step.end)} {step.end - step.start}{remark}")
  }

  if rows.is_empty() { return [] }
  rows.insert(
    0,
    if bed is :stay { "Place Check-in Checkout Nights" } else { "Route Leaves Arrives Nights" },
  )
  rows
}

fn activities_of(meant: Meant) -> List<Text> {
  var rows = List<Text>()
  for day in meant.days_around() {
    for said in meant.said {
      if not said.is_listed() or said.day != day { continue }
      rows.push("{shown(day)} {said.words}{if said.move is :event(_) { " pinned" } else { "" }}")
    }
  }

  if not rows.is_empty() { rows.insert(0, "Date What") }
  rows
}

test "the sheet has each booking's own dates, the totals and every problem" (drawn: Drawn) {
  meant = drawn.meant()
  found = trip.read(meant.text, today)
  all = lines(found)
  expect all.filter(line => line.tone is :table).map(line => line.text.words().list().join(" "))
    == table_of(meant, :stay) + table_of(meant, :journey) + activities_of(meant)

  (bed, how) = each(
    (schedule.Bed.stay, "in stays"),
    (schedule.Bed.journey, "traveling"),
    (schedule.Bed.nowhere, "with nowhere to sleep"),
  )
  count = meant.days_around().count(night => meant.bed_at(night) == bed)
  expect if count == 0 {
    not all[0].text.contains(how)
  } else {
    all[0].text.contains(" {count} {how}")
  }

  expect all.filter(line => line.tone is :problem).map(line => line.text)
    == found.flags.map(flag => "Line {flag.paragraph + 1}: {flag.problem.message(meant.departure)}")
}
