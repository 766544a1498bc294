fn names_in(text: Str) -> List<Text> {
  read(text).filter(token => token.kind is :name).map(token => copy text[token.start..token.end])
}

test "a name can have several words" {
  name = each(
    "Porto",
    "San Sebastián",
    "Rio de Janeiro",
    "Jerez de la Frontera",
    "Aix-en-Provence",
    "Stow-on-the-Wold",
    "St. Ives",
    "Côte d'Azur",
    "東京",
  )
  expect names_in("Three nights in {name}, then home.") == [name]
}

test "a name ends where something else begins" {
  expect names_in(
    each("Train to Madrid Monday", "Train to Madrid May 6", "TRAIN TO Madrid THEN REST")
  ) == ["Madrid"]
  expect names_in("Fly to Porto. Three nights in May.") == ["Porto"]
}

test "the place before a destination is a name, but a flight or an airline isn't" {
  expect names_in("Take the Lisbon to Madrid sleeper") == ["Lisbon", "Madrid"]
  expect names_in(
    each(
      "Flight TP1012 to Madrid",
      "Fly with Air France to Madrid",
      "Fly with Iberia to Madrid",
      "Back to Madrid",
    )
  ) == ["Madrid"]
}

test "a date and a length are one token each" {
  kinds = read("Three nights from Monday, 3 May 2027").map(token => token.kind)
  expect kinds
    == [:nights(3), :word, :date(Written { day: 3, month: 5, year: 2027, weekday: 1 }, none)]
}
