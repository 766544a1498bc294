fn doubts_in(text: Str) -> List<Problem> { read(text).doubts.map(flag => flag.problem) }

test "each line is a paragraph" {
  paragraphs = read("# Two weeks in Spain\n\nFly to Málaga.\nA night.").paragraphs
  expect paragraphs.map(paragraph => paragraph.start) == [0, 21, 22, 38]
  expect paragraphs.map(
    paragraph => paragraph.passages.count(passage => passage.clause is not none)
  ) == [0, 0, 1, 1]
}

test "words that might have been meant to count are never skipped in silence" {
  expect doubts_in("Three days in Porto.") == [:uncounted(:vague_length, "Three days")]
  expect doubts_in("Fly to Rome on 3/5/2027.") == [:unclear_date("3/5/2027")]
  expect doubts_in(each("three nights in porto", "train to porto", "leave porto on 3 May"))
    == [:no_capital("porto")]
}

test "ordinary prose raises no doubts" {
  expect doubts_in("Drive to see the castle. Two nights in a barn. Go to dinner. Leave early.")
    == []
}
