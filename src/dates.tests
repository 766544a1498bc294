import ./helpers { day }

fn found(text: Str) -> Found? { read(words.split(text), 0) }

// The date that the text begins with, for a trip that leaves on 3 May 2027.
fn date_in(text: Str) -> Day? { (try found(text)).first.nearest(day("2027-05-03")) }

test "the usual ways to write a date" {
  text = each(
    "12 May",
    "12 may 2027",
    "12th of May",
    "Wednesday, the 12th of May, 2027",
    "Wed 12 May",
    "May 12",
    "May 12th, 2027",
    "2027-05-12",
  )
  expect date_in(text) == day("2027-05-12")
  expect found(text)?.next == words.split(text).size
}

test "a range has both its dates" {
  text = each("12-15 May", "12–15 May", "12 to 15 May", "May 12-15", "12 May until 15 May")
  expect found(text) is some(range) and range.first.day == 12 and range.last?.day == 15
  expect found("May 30 to 2 June")?.last == Written { day: 2, month: 6 }
}

test "other numbers aren't dates" {
  expect found(each("12", "May", "May 2027", "May 3 nights", "3 marines", "100 May")) is none
  expect found("May 3 - 2 nights")?.last is none
}

test "a date with no year is the one nearest the departure" {
  expect date_in("1 May") == day("2027-05-01")
  expect found("4 Jan") is some(date) and date.first.nearest(day("2027-12-28")) == day("2028-01-04")
}

test "a departure with no year is the next such day" {
  some(date) = found("3 May") else panic("it wasn't read")
  expect date.first.upcoming(day("2027-05-03")) == day("2027-05-03")
  expect date.first.upcoming(day("2027-05-04")) == day("2028-05-03")
}

test "a date that doesn't exist isn't moved to one that does" {
  expect date_in(each("31 April", "29 February", "29 Feb 2027", "0 May", "2027-02-30")) is none
  expect date_in("29 Feb 2028") == day("2028-02-29")
}

test "a weekday is checked" {
  expect found("Tuesday 3 May") is some(date) and date.first.has_wrong_weekday(day("2027-05-03"))
  expect found("Monday 3 May") is some(date) and not date.first.has_wrong_weekday(day("2027-05-03"))
}

test "dates that could be misread are noticed" {
  expect after_unclear(words.split(each("fly on 3/5/2027", "fly on 3/5", "on the 12th")), 2) == 3
  expect after_unclear(words.split(each("is open 24/7", "on the 3rd floor")), 2) is none
}

test "any four digits after a date are its year, or else a time that's left out of it" {
  date = each("6 May", "Thu 6th of May,", "May 6", "May 6,", "4-6 May")
  for hours in 0..100 {
    for minutes in [0, 1, 30, 59, 60, 99] {
      figure = "{hours.zero_pad(2)}{minutes.zero_pad(2)}"
      if hours < 24 and minutes < 60 and hours != 20 {
        expect found("{date} {figure}") == found(date)
      } else {
        expect found("{date} {figure}")?.first.year == 100 * hours + minutes
      }

      expect found("{figure}-05-06")?.first.year == 100 * hours + minutes
    }
  }
}
