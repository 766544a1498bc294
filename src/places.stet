// Finds the places that only a whole clause shows, once it's known what kind of step it is.
import ./clause { Clause, is_hotel, place_name }
import ./tokens { Token, word_before }

// Where "catch the ferry at Santander to Plymouth" leaves from. It's none if the journey says
// "from".
pub fn boarding(paragraph: Str, line: [Token], said: Clause) -> Text? {
  if said.kind is not :journey { return none }
  if tokens.has_name_after(line, ["from"]) or tokens.has_name_after(line, tokens.leaving_words) {
    return none
  }

  // A detail that was joined on, as in "at the Ritz, train to Madrid", isn't the journey's own.
  goal = try position_of_goal(paragraph, line, said)
  var own = List<Token>()
  for run in line[..=goal].split_where(token => tokens.is_divider(token.word)) {
    if run.any(token => tokens.is_travel_word(token.word) or token == line[goal]) {
      own.extend(run)
    }
  }

  name_after(paragraph, own, "in") else name_after(paragraph, own, "at")
}

fn position_of_goal(paragraph: Str, line: [Token], said: Clause) -> Size? {
  destination = said.destination else return line.find_where(token => token.word == "home")
  for at, token in line {
    is_named = token.kind is :name and paragraph[token.start..token.end].starts_with(destination)
    if is_named and word_before(line, at) is "to" | "into" | "for" { return at }
  }

  none
}

fn name_after(paragraph: Str, line: [Token], lead: Str) -> Text? {
  for at, token in line {
    if token.kind is not :name or word_before(line, at) != lead { continue }
    name = place_name(paragraph[token.start..token.end]) else continue
    if not is_hotel(name) { return name }
  }

  none
}
