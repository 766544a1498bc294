import ./drawn { Drawn, after, shown }
import ./helpers { iberia, today }

fn frame_of(text: Str, cursor: Size, columns: Size, rows: Size) -> Frame {
  found = trip.read(text, today)
  var frame = Frame.new((columns, rows))
  draw(edit frame, found, cursor, scrolled(found, cursor, Spot {}, columns, rows))
  frame
}

test "the margin has each paragraph's date and place, and a problem is below its paragraph" {
  expect frame_of(iberia.replace("Three", "Five"), 0, 80, 9).text().lines() == [
    "                            │ # The Rossis in Iberia",
    "*Mon 3 May  Porto           │ Leave London on 3 May 2027 and fly to Porto.",
    " Sat 8 May  Porto           │ Five nights in Porto at the Infante. Don't miss",
    "                            │ the port lodges.",
    " Sun 9 May  Madrid          │ Overnight train to Madrid. [Ask for a double",
    "                            │ cabin.]",
    "*Sun 9 May  Madrid          │ Two nights in Madrid, booked from 7 May.",
    "                            │ ! Clash of 2 days: this is pinned to Fri 7 May,",
    "                            │   but the trip has already reached Sun 9 May.",
  ]
}

test "the screen has each paragraph's own margin, and then its problems" (sample: Drawn) {
  meant = sample.meant()
  flags = trip.read(meant.text, today).flags
  var expected = List<Text>()
  for number, margin in meant.margins {
    expected.push(
      "{if margin.is_pinned { "*" } else { "" }}{shown(margin.day)}{after("", margin.place)}"
    )
    expected.grow_by(flags.count(flag => flag.paragraph == number), "!")
  }

  rows = frame_of(meant.text, 0, 120, 150).text().lines().filter_map(row => {
    (margin, text) = row.cut_text("│")
    if not margin.is_blank() { return margin.words().list().join(" ") }
    if (try text).starts_with(" !") { "!" } else { none }
  })

  expect rows == expected
}

test "only the words that were understood are colored" {
  text = "Take the night train to Madrid on 6 May, and sleep."
  ranges = highlights(outline.read(text).paragraphs[0])
  expect ranges.map(range => text[range.start..range.end]) == ["night", "train", "Madrid", "6 May"]
}

type Columns = Int where 20 <= it <= 100
type Rows = Int where 1 <= it <= 12

test "the cursor is always in view, on its own character" (
  offset: u8,
  top: (u8, u8),
  columns: Columns,
  rows: Rows,
) {
  text = iberia.replace("Three", "Five").replace("Fly", "\nFly")
  cursor = offset % text.size
  found = trip.read(text, today)
  var frame = Frame.new((columns, rows))
  draw(
    edit frame,
    found,
    cursor,
    scrolled(found, cursor, Spot { paragraph: top.0 % 9, row: top.1 % 4 }, columns, rows),
  )
  (x, y) = frame.cursor else panic("there's no cursor")
  expect 0 <= x < columns and 0 <= y < rows
  expect text[cursor].is_space() or frame.text().lines()[y].char_list()[x] == Char(text[cursor])
}

fn colored(text: Str) -> List<Text> {
  found = trip.read(text, today)
  highlights(found.paragraphs[0], found.named_days_of(0))
    .map(range => copy text[range.start..range.end])
}

test "a named day is colored, unless it's only prose" {
  expect colored("Two nights. Golf on your last day. The next day, tea. Fly home on Friday.")
    == ["Two nights", "your last day", "The", "next", "day", "Fly", "home", "Friday"]
  expect colored("Fly home on the second day. Shut from Monday. A night on your first day.")
    .all(words => not words.contains("day"))
}

test "the next day is colored when it's a journey's arrival" {
  expect colored("Fly to Tokyo. Land the next day. Rest the next day.")
    == ["Fly", "Tokyo", "next", "day"]
}

test "a length that isn't counted is colored as a problem" {
  ranges = highlights(outline.read("Four nights: two nights at the Ritz.").paragraphs[0])
  expect ranges.map(range => range.style) == [phrase_style, problem_style]
}

test "words whose flag is dismissed are drawn as plain prose" {
  text = "Ref 12-34-56. A car for five days. An extra night costs £180. Others fly Lisbon-Rome."
  expect colored(text).size >= 4 and colored("{text} [ok]") == []
  expect colored("Four nights: two nights at the Ritz. [ok]") == ["Four nights"]
}

test "a count, a price or a repeated night that's flagged is colored as a problem" {
  (text, flagged) = each(
    ("Two nights and three at the Ritz.", "three"),
    ("Fly home. Total: 3 nights.", "3 nights"),
    ("Sleeper to Rome. Two nights aboard.", "Two nights aboard"),
  )
  ranges =
    highlights(outline.read(text).paragraphs[0]).filter(range => range.style == problem_style)
  expect ranges.map(range => text[range.start..range.end]).join(" ") == flagged
  expect not colored("{text} [ok]").any(words => flagged.contains(words))
}

test "a stay's place is colored, but not its board" {
  expect colored("3 nights São Miguel B&B.") == ["3 nights", "São", "Miguel"]
}

test "a note keeps its lines on the screen, and the cursor its place in them" {
  text = "Fly to Porto on 3 May 2027. [net\n# 90] Two [ask\nAnn] nights.\nFly to Rome."
  frame = frame_of(text, text.size - "nights.\nFly to Rome.".size, 80, 4)
  expect frame.text().lines() == [
    "*Mon 3 May  Porto           │ Fly to Porto on 3 May 2027. [net",
    " Wed 5 May  Porto           │ # 90] Two [ask",
    "                            │ Ann] nights.",
    " Wed 5 May  Rome            │ Fly to Rome.",
  ]
  expect frame.cursor == (35, 2)
}
