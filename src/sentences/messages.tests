// The lines that the bookings are expected to end with. They're written out here, and not taken
// from the program, so that its wording is tested too.
import ./support { date_of }

pub fn uncounted(line: Int, length: Str) -> Text {
  "Line {line}: \"{length}\" isn't counted, since it's a part of the stay before it. To book it, write separate stays."
}

pub fn may_repeat(line: Int) -> Text {
  "Line {line}: This may repeat the nights before it, and is counted. If they're new nights, say \"more\" or name the lodging."
}

pub fn not_reached(line: Int, origin: Str) -> Text {
  "Line {line}: This leaves from {origin}, but the traveler is in Porto."
}

pub fn disagree(start: Int, nights: Int) -> Text {
  "Line 3: The dates here don't agree. It's counted as {nights.with_noun("night", "nights")}, from {date_of(start)} to {date_of(start + nights)}."
}

pub fn offered(line: Int, length: Str) -> Text {
  "Line {line}: \"{length}\" isn't counted, since it reads as an offer. To book it, leave out words such as \"costs\" and \"can\"."
}

pub fn needs_to(words: Str) -> Text {
  "Line 3: \"{words}\" isn't counted. A journey needs \"to\", as in \"fly from Lisbon to Rome\"."
}

pub fn gap(line: Int, first: Int, morning: Int) -> Text {
  nights = (morning - first).with_noun("night", "nights")
  "Line {line}: {nights} with nowhere to sleep, between {date_of(first)} and {date_of(morning)}."
}

pub fn unpinned_journey(line: Int, date: Str) -> Text {
  "Line {line}: \"{date}\" doesn't pin the journey. To pin it, put the date straight after the place, as in \"fly to Rome on {date}\"."
}

pub fn unpinned_stay(line: Int, date: Str) -> Text {
  "Line {line}: \"{date}\" doesn't pin the stay. To pin its check-in, say \"from\", as in \"two nights in Rome from {date}\"."
}

pub fn no_unit(line: Int, count: Str) -> Text {
  "Line {line}: \"{count}\" isn't counted. Say how many nights, as in \"three nights\"."
}

pub fn after_home(line: Int, length: Str) -> Text {
  "Line {line}: \"{length}\" isn't counted, since it comes after the journey home. To book it, say where, as in \"two nights at home\"."
}

pub fn repeated(line: Int, words: Str) -> Text {
  "Line {line}: \"{words}\" isn't counted, since it reads as a part of the journey before it. To add it, say \"then\" or \"more\"."
}

pub fn no_destination(line: Int, words: Str) -> Text {
  "Line {line}: \"{words}\" isn't counted. If it's a night of the trip, say where, as in \"overnight train to Madrid\" or \"overnight in Vigo\"."
}
