// A Session runs the view with no terminal.
import ./helpers { iberia, today }
import ./plan
import ./rewording
import ./trip_file

const up = "\x1b[A"
const down = "\x1b[B"
const shorter = "\x1b[15~"
const longer = "\x1b[17~"

// The app and its screen, once these keys have been typed into this text.
fn after_keys(text: Str, keys: Str, size: (Int, Int) = (80, 24)) -> (App, Text) {
  var app = App.new(text, today), session = ui.Session.new(size)
  session.send_keys(keys)
  frame = session.render((edit provider) => with ui.View = edit provider { show(edit app) })
  (app, frame.text())
}

fn screen_after(text: Str, keys: Str) -> Text { after_keys(text, keys).1 }
fn text_after(text: Str, keys: Str) -> Text { after_keys(text, keys).0.text[..] }

test "an empty page has an example, which has only the gap that it means to show" {
  expect screen_after("", "").contains("Three nights in Porto.")
  expect not screen_after("", "x").contains("Three nights in Porto.")
  expect App.new(example, today).trip.flags.map(flag => flag.problem) is [:gap(..)]
}

test "the margin follows the typing" {
  screen = screen_after("", "Fly to Porto on 3 May 2027.\rThree nights")
  expect screen.contains(" Thu 6 May  Porto           │ Three nights")
  expect screen.contains("3 nights: 3 in stays\n ■■■")
}

test "a gap is in the summary" {
  summary = screen_after(iberia.replace("Three nights", "One night"), "").lines()
  expect summary[1].contains("2 with nowhere to sleep") and summary[0].ends_with("1 problem")
  expect summary[2] == " ■ > !! ■■"
}

test "up and down move through wrapped rows" {
  expect text_after(iberia, "{up}{up}\x01_").contains("\n_Overnight")
  expect text_after(iberia, "\x1b[1;5H{down}{down}{down}_").contains("miss _the port")
}

test "undo and redo change the dates back and forth" {
  expect screen_after(iberia, " A week at home.").contains("13 nights")
  expect screen_after(iberia, " A week at home.\x1a").contains("6 nights")
  expect screen_after(iberia, " A week at home.\x1a\x12").contains("13 nights")
}

test "a paste keeps its paragraphs" {
  expect text_after("", "\x1b[200~One.\r\nTwo.\x1b[201~") == "One.\nTwo."
}

test "typing at the end of a text keeps all that was there" (text: Text) {
  opened =
    trip_file.TripFile.of("{text}{each("", "\t", "\r", "\x01", "\x1b[2J", "\u{202e}")}.").text
  expect text_after(opened, "x") == "{opened[..]}x"
}

test "a long text scrolls with the cursor" {
  text = "First.\n{"A night.\n".repeat(50)}Last."
  expect screen_after(text, "").contains("Last.") and not screen_after(text, "").contains("First.")
  expect screen_after(text, "\x1b[5~".repeat(4)).contains("First.")
}

test "Tab goes round the plan, the bookings and the help" {
  expect screen_after(iberia, "\t").contains("Day 1: Mon 3 May 2027")
  expect screen_after(iberia, "\t\x1b[F").contains("Day 7: Sun 9 May 2027")
  expect screen_after(iberia, "\t\t").contains("Porto, Infante  Mon 3 May  Thu 6 May")
  expect screen_after(iberia, each("\t\t\t", "\x1b[Z", "\x1bOP")).contains("Phrases")
  expect screen_after(iberia, each("\t\t\t\t", "\t\x1b")) == screen_after(iberia, "")
}

test "typing doesn't change the text while it's hidden" {
  expect text_after(iberia, "\tabc\x7f\r") == iberia
}

test "the plan is up to date each time that it's opened" {
  expect screen_after(iberia, "\t\x1b[Z A night at home.\t\x1b[F").contains("Day 8")
}

test "each phrase in the help is understood" {
  for line in help.lines().filter(line => line.contains(".  ")) {
    found = App.new(line.cut_text("  ").0, today).trip
    passages = found.paragraphs[0].passages
    expect passages.all(passage => passage.clause is not none)
      or passages.size == 1 and found.activities.size == 1
  }
}

test "the help gives the mark" {
  expect after_keys("", "\x1bOP", (80, 60)).1.contains("Put [ok] anywhere in a paragraph")
}

test "F5 and F6 rewrite the stay at the cursor, and undo puts it back" {
  text = "Three nights in Porto, then 2 nights."
  expect text_after(text, "{longer}_") == "Three nights in Porto, then 3 nights._"
  expect text_after(text, "\x01{shorter}{shorter}") == "One night in Porto, then 2 nights."
  expect text_after(text, "{longer}\x1a") == text
}

test "F6 lengthens a whole stay, and not a part that isn't counted" {
  expect text_after("Four nights: two nights at the Ritz.", longer)
    == "Five nights: two nights at the Ritz."
}

test "F6 doesn't make another night look like a repeat" {
  (app, _) = after_keys("Leave on 3 May 2027. A night. Another night.", longer.repeat(2))
  expect app.text.ends_with("Another three nights.") and app.trip.flags == []
}

test "F5 and F6 say when they can do nothing" {
  expect screen_after("One night.", shorter).contains("at least one night")
  expect screen_after("Two-night ferry to Bilbao.", longer).contains("has no stay")
  expect not screen_after("One night.", "{shorter} ").contains("at least one night")
}

test "Ctrl-N goes round the problems" {
  text = "Leave on 3 May 2027.\nA few nights.\nA night.\nFly to Rome on 9 May."
  expect text_after(text, "\x0e_").contains("\n_A few")
  expect text_after(text, "\t\x0e\x0e_").contains("\n_Fly")
  expect screen_after(iberia, "\x0e").contains("There are no problems.")
}

test "a dismissed flag isn't shown or counted, and is back once its mark is deleted" {
  text = """
    Leave London on 3 May 2027 and fly to Porto.
    Three nights in Porto.
    Booking ref 12-34-56. [ok]
    Hire a car for five days.
    """
  screen = screen_after(text, "")
  expect screen.lines()[0].ends_with("1 problem") and not screen.contains("pins nothing")
  expect text_after(text, "\x1b[1;5H\x0e_").contains("\n_Hire")

  delete_mark = "\x01\x1b[D{"\x7f".repeat(4)}"
  deleted = screen_after(text, delete_mark)
  expect deleted.lines()[0].ends_with("2 problems") and deleted.contains("pins nothing")
  expect screen_after(text, delete_mark + "\x1a".repeat(4)) == screen
}

// Each key rereads the text, and a run of details in one sentence is reread as each is joined on.
// test/large.sh has a longer run.
type Keys = Text where it.size <= 400
type ShortText = Text where it.size <= 800

test "no key, text or size of screen makes it panic" (
  text: ShortText,
  keys: Keys,
  columns: u8,
  rows: u8,
) {
  set_time_limit(120s)  // The largest draws take several seconds.
  _ = after_keys("{iberia} {text}", keys, (Int(columns), rows % 30))
}

// Random text rarely has a word that the reader knows, so this is made of those that it does.
const vocabulary = """
  three 2 0 a the another few nights night week days overnight train fly ferry sleeper leave arrive
  start stay booked unbooked home back day trip to from in at on for with until then and takes Porto
  São Hotel Airport de May May 3 31 3rd 2027 9999 Monday opera board , , . . - ( ) [ ] # ¶ ¶
  arriving landing next morning after including : more check into by air B&B Express
  one 1 extra night's out land lands evening later + 07:15 noon
  half each star * nts late 9th ninth 9May ending set eye red sleep
  ( ) costs can request may be You Lisbon-Rome 13:20-09:05+1 1430 dep. an seven-night
  on on your first 2nd last final full evening Friday Friday following of [ok]
  """

test "any jumble of phrases can be edited, shown and printed" (picks: List<u16>, cursor: u8) {
  known = vocabulary.words().list()
  text = picks.map(pick => known[pick % known.size]).join(" ").replace("¶ ", "\n")
  (app, _) = after_keys(text, "{"\x1b[D".repeat(cursor % 20)}{longer}{shorter}\x0e\t\t")
  nights = app.trip.schedule.nights
  flagged = app.trip.flags.sum(flag => if flag.problem is :gap(first, morning) {
    morning - first
  } else {
    0
  })

  expect flagged == nights.count(night => night.bed is :nowhere)

  // A gap can last for thousands of years, so this lays out only the days at each end.
  days = plan.Plan(app.trip)
  for index in 0..min(days.section_count(), 50) {
    _ = sheet.printed(
      days.section(app.trip, index) + days.section(app.trip, days.section_count() - 1 - index)
    )
  }
}

test "F5 and F6 make \"a\" or \"an\" suit the new number" {
  text = "Train to Lisbon.\nA seven-night stay in Lisbon."
  eight = "Train to Lisbon.\nAn eight-night stay in Lisbon."
  expect text_after(text, longer) == eight
  expect text_after(text, longer + longer) == "Train to Lisbon.\nA nine-night stay in Lisbon."
  expect text_after(text, longer + longer + shorter) == eight
  expect text_after("Enjoy a 10-night stay in Lisbon.", longer)
    == "Enjoy an 11-night stay in Lisbon."
}

// The numbers here whose names begin with a vowel's sound.
const after_an = [8, 11, 18, 80, 81, 82, 83, 84, 85, 86, 87, 88, 89, 800, 801, 8000, 11_000, 18_000]

test "whatever number a stay reaches, the article before it is the one that's said" {
  (lead, a, an) = each(("", "A", "An"), ("Enjoy ", "a", "an"), ("Day 4: ", "A", "An"))
  (change, gap) = (each(-1, 1), each(" ", " [ask Ann] "))
  for nights in List.filled_by(118, at => at + 2) + [180, 799, 800, 1100, 8000, 11_000, 18_000] {
    for written in ["2-night", "two-night"] {
      // From 100 on, a number is in figures, and stays so.
      if nights - change >= 100 and written == "two-night" { continue }
      stays = [nights - change, nights].map(count => {
        length = rewording.reworded(written, count)
        "{lead}{if after_an.has(count) { an } else { a }}{gap}{length} stay."
      })

      var app = App.new(stays[0], today)
      app.stretch(change)
      expect app.text[..] == stays[1]
    }
  }
}

test "F6 leaves any other \"a\" as it is" {
  text = each("A lovely 7-night stay.", "Option A 7 nights.", "For a rest, 7 nights.")
  expect text_after(text, longer) == text.replace("7", "8")
}

test "a new article is undone with its number, and leaves the cursor in its stay" {
  text = "Two nights in Porto plus a seven-night stay"
  expect text_after(text, "{longer}\x1a") == text
  expect text_after(text, "{longer}_") == "Two nights in Porto plus an eight-night stay_"
  expect text_after(text, "{"\x1b[D".repeat(8)}{longer}{longer}_")
    == "Two nights in Porto plus a _nine-night stay"
}
