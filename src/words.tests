fn shown(paragraph: Str) -> Text { split(paragraph).map(word => word.lower).join("|") }

expect shown("Three nights in São Paulo, then home.") == "three|nights|in|são|paulo|,|then|home|."
expect shown("a three-night stay - 12-15 May") == "a|three|night|stay|-|12|-|15|may"
expect shown("St. Ives at 9.30 a.m. on Sept. 3.") == "st|ives|at|9.30|a|m|on|sept|3|."
expect shown("L'Aquila's 'best' hotel") == "l'aquila's|'|best|'|hotel"
expect shown("Porto [pay by 1 March] next") == "porto|next"
expect shown("Porto [pay") == "porto"
expect split("Aix-en-Provence now").map(word => word.is_hyphenated) == [false, true, true, false]
expect split("Évora in 東京").map(word => word.is_capital) == [true, false, true]
expect without_notes("Porto [10% commission], then [a] home [b") == "Porto, then home"
expect has_ok("Porto {each("[ok]", "[ OK ]", "[a][Ok]", "[\u{a0}ok\n]", "[ok] [a", "] [ok]")} next")

expect not has_ok(
  each("ok", "[ok", "[]", "[o k]", "[ok.]", "[okay]", "[[ok]]", "[a [ok]", "[ [ok]")
)

test "words are in order, and each is a part of the paragraph" (paragraph: Text) {
  var reached = 0
  for word in split(paragraph) {
    expect reached <= word.start < word.end and paragraph.slice(word.start, word.end) is not none
    reached = word.end
  }
}
