// F5 and F6 change a stay by exactly one night.
import ../app { App }
import ../helpers { today }
import ../trip
import ./support { Pick, Sheet, date_of, one_of, opening, sheet_of, stay_leads, stay_tails }

// The editor, with its cursor on the last line but one.
fn editing(text: Str) -> App {
  var editor = App.new(text, today)
  _ = editor.handle(:key(:up, :plain), 200, 24)
  editor
}

test "F5 leaves a stay of one night, and F6 brings back the second" {
  var editor =
    editing("{opening}Train to Lisbon.\nTwo relaxing nights with dinner at the Ritz.\nFly home.")
  for (change, nights) in [(-1, 1), (1, 2)] {
    editor.stretch(change)
    checkout = date_of(6 + nights)
    expect sheet_of(editor.text[..]) == Sheet {
      totals: "{3 + nights} nights: {3 + nights} in stays",
      rows: [
        "Lisbon, Ritz Thu 6 May {checkout} {nights}",
        "Porto to Lisbon Thu 6 May Thu 6 May 0",
        "Lisbon to London {checkout} {checkout} 0",
      ],
    }
  }
}

// Each step's nights, in order.
fn nights_of(editor: App) -> List<Int> { editor.trip.schedule.slots.map(slot => slot.step.nights) }

// Presses F5 for -1 or F6 for 1, in the last step but one. Returns whether that did anything.
fn check_stretch(edit editor: App, change: Int) -> Bool {
  text = copy editor.text[..]
  var expected = nights_of(editor)
  editor.notice.clear()
  editor.stretch(change)
  if editor.notice.is_empty() {
    expected[expected.size - 2] += change
  } else {
    expect editor.text[..] == text
  }

  expect nights_of(editor) == expected
  expect editor.trip.entries == trip.read(editor.text[..], today).entries
  editor.notice.is_empty()
}

// The editor, with its cursor after this stay.
fn editing_stay(stay: Str) -> App {
  var editor = editing("{opening}{stay}.\nFly home.")
  _ = editor.handle(:key(:end, :plain), 200, 24)
  editor
}

const stay_lengths = [
  "two nights",
  "2 more nights",
  "two relaxing nights",
  "another two quiet nights",
  "a couple of lazy nights",
  "a two-night stay",
]

test "F5 and F6 change a stay by exactly one night, however it's worded" (
  lead: Pick,
  length: Pick,
) {
  tail = each(stay_tails.filter(found => found != " on the boat"))
  var editor = editing_stay("{one_of(stay_leads, lead)}{one_of(stay_lengths, length)}{tail}")
  expect check_stretch(edit editor, -1)
  expect not check_stretch(edit editor, -1)
  expect check_stretch(edit editor, 1)
  expect check_stretch(edit editor, 1)
}

test "F5 and F6 say why, if the new words would be read as something else" {
  (stay, change) = each(
    ("Two more nights out in Porto", -1),
    ("Overnight ferry to Palma (two nights)", -1),
    ("From 6 May 1059 nights", 1),
    ("Two nights from 29 Dec 9999", 1),
  )
  var editor = editing_stay(stay)
  expect not check_stretch(edit editor, change)
  expect check_stretch(edit editor, -change)
}

test "F6 lengthens a whole stay, and not a part in its brackets" {
  var editor = editing_stay("Four more nights (two nights at the Ritz, then two nights in Gaia)")
  expect check_stretch(edit editor, 1) and editor.text.contains("Five more nights (two nights")
}

test "F6 lengthens the stay, and not the offer after it" {
  var editor = editing_stay("Two nights at the Ritz. An extra night costs £180")
  expect check_stretch(edit editor, 1)
    and editor.text.contains("Three nights at the Ritz. An extra")
}
