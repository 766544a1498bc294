// The trip that opens README.md gives just what's shown there.
import extra/tui { Frame }
import ./helpers { printed_bookings, today }
import ./page { Spot }
import ./plan
import ./trip

const readme: [u8] = embed "../README.md"

// What comes between the first `open` after these words and the next `close`.
fn block_after(words: Str, open: Str = "```\n", close: Str = "```") -> Text {
  text = readme.utf8() else panic("README.md isn't UTF-8")
  rest = text.cut_text(words).1?.cut_text(open).1 else panic("README.md has no such block")
  rest.cut_text(close).0
}

fn rossis() -> Text { block_after("cat > rossi.txt", "'END'\n", "END\n") }

test "the README shows both documents as they're printed" {
  expect block_after("--print bookings") == printed_bookings(rossis())
  expect block_after("--print plan") == plan.printed(trip.read(rossis(), today))
}

test "the README shows the page as it's drawn" {
  shown = block_after("opens it in the editor").lines()
  var frame = Frame.new((80, shown.size))
  page.draw(edit frame, trip.read(rossis(), today), 0, Spot {})
  expect frame.text().lines() == shown
}

test "another night in Porto closes the README's gap" {
  expect trip.read(rossis().replace("Two nights", "Three nights"), today).flags == []
}
