// The clauses of a text in order, each with where the traveler is before and after it.
import ./calendar { Day }
import ./clause { Clause, Kind }
import ./outline { Paragraph }
import ./problem { Flag, Problem }
import ./prose { Passage }
import ./route { Leg, Place, Position }
import ./schedule { Bed }

// One clause of the text.
pub data Entry {
  paragraph: Size,
  // Its position among its paragraph's passages.
  passage: Size,
  clause: Clause,
  position: Position,
  // Its position in the schedule, if it's a step that was counted.
  slot: Size? = none,
  // An event has dates but isn't a step: it takes no night and moves nothing.
  event_days: List<Day> = [],
  // What's wrong with the dates or the length that it gives.
  date_problems: List<Problem> = [],
}

pub fn Entry.has_destination(self) -> Bool { @clause.destination is not none or @clause.goes_home }
pub fn Entry.is_step(self) -> Bool { bed_of(@clause.kind) is not none }

pub spec fn Entry.has_no_dates(self) -> Bool {
  @slot is none and @event_days == [] and @date_problems == []
}

pub spec fn Entry.has_date_problems_in(self, flags: [Flag]) -> Bool {
  every told in @date_problems { flags.has(Flag { paragraph: @paragraph, problem: told }) }
}

// Where the nights of this kind of clause are spent. It's none if the clause isn't a step.
pub table bed_of(kind: Kind) -> Bed? {
  :stay                          => :stay
  :journey                       => :journey
  :unbooked or :leave or :arrive => :nowhere
  :outing or :other              => none
}

// Each entry is a clause of the text, and they're in its order.
pub spec fn are_from(entries: [Entry], paragraphs: [Paragraph]) -> Bool {
  every at, each in entries {
    paragraphs.get(each.paragraph)?.passages.get(each.passage)?.clause == each.clause
      and every earlier in 0..at {
        (entries[earlier].paragraph, entries[earlier].passage) < (each.paragraph, each.passage)
      }
  }
}

// No clause of the text is left out.
pub spec fn cover(entries: [Entry], paragraphs: [Paragraph]) -> Bool {
  every number, paragraph in paragraphs {
    every index, passage in paragraph.passages {
      passage.clause is none
        or entries.any(each => each.paragraph == number and each.passage == index)
    }
  }
}

// Each entry finds the traveler where the one before it left them.
pub spec fn are_joined(entries: [Entry]) -> Bool {
  every at, each in entries {
    each.position.before == (if at == 0 { none } else { entries[at - 1].position.after })
      and is_placed(each.clause, each.position)
  }
}

// A clause takes the traveler to the place that it names for that, or else leaves them where they
// are. Where "home" is isn't said here.
pub spec fn is_placed(said: Clause, position: Position) -> Bool {
  from = if said.kind is :other { none } else { place_named(said.origin) }
  goal = match said.kind {
    :journey => said.destination
    :stay | :unbooked | :arrive => said.place else said.destination
    :leave | :outing | :other => none
  }

  is_way_home = said.kind is :journey and said.goes_home and goal is none
  (is_way_home or position.after == (place_named(goal) else position.before else from))
    and position.leaves_elsewhere == route.are_apart(position.before, from)
    and position.lacks_journey
      == (said.kind is not :journey and route.are_apart(position.before, position.after))
}

pub fn all_in(paragraphs: [Paragraph]) -> List<Entry> {
  claim are_from(result, paragraphs) and cover(result, paragraphs)
  claim are_joined(result)
  claim every each in result { each.has_no_dates() }

  said = clauses_in(paragraphs)
  spec all_said = said
  positions = positions_of(said.map(each => each.2))
  var entries = List<Entry>()
  for at, (paragraph, passage, found) in take said {
    invariant entries.size == at and every done, each in entries {
      (each.paragraph, each.passage, each.clause) == all_said[done]
        and each.position == positions[done]
    }

    entries.push(Entry { paragraph, passage, clause: found, position: positions[at] })
  }

  entries
}

// Each clause, after the positions of its paragraph and its passage.
fn clauses_in(paragraphs: [Paragraph]) -> List<(Size, Size, Clause)> {
  claim every at, each in result {
    paragraphs.get(each.0)?.passages.get(each.1)?.clause == each.2
      and every earlier in 0..at { (result[earlier].0, result[earlier].1) < (each.0, each.1) }
  }

  claim every number in 0..paragraphs.size { has_all(result, paragraphs[number].passages, number) }

  var said = List<(Size, Size, Clause)>()
  for number, paragraph in paragraphs {
    for index, passage in paragraph.passages {
      if passage.clause is some(found) { said.push((number, index, found)) }
    }
  }

  said
}

spec fn has_all(said: [(Size, Size, Clause)], passages: [Passage], number: Int) -> Bool {
  every index, passage in passages {
    passage.clause is none or said.any(each => each.0 == number and each.1 == index)
  }
}

pub fn place_named(name: Text?) -> Place? { name.map(found => Place(found)) }

fn positions_of(clauses: [Clause]) -> List<Position> {
  claim result.size == clauses.size
  claim every at, position in result {
    position.before == (if at == 0 { none } else { result[at - 1].after })
      and is_placed(clauses[at], position)
  }

  home = clauses.filter_map(said => home_by(said)).first() else "home"
  route.follow(clauses.map(said => leg_of(said, home)))
}

// Home is where the trip sets out from, if it leaves a place before it goes to one. So the first
// clause that names a place settles it, and this is none for one that doesn't.
pub fn home_by(said: Clause) -> Text? {
  names_a_place = (said.origin else said.destination else said.place) is not none
  if names_a_place and said.kind is not :other { said.origin else "home" } else { none }
}

pub fn goal_of(journey: Clause, home: Text) -> Place? {
  place_named(journey.destination else if journey.goes_home { home } else { none })
}

fn leg_of(said: Clause, home: Text) -> Leg {
  from = place_named(said.origin)
  match said.kind {
    :journey => Leg { from, to: goal_of(said, home), is_journey: true }
    :stay | :unbooked | :arrive => Leg { from, to: place_named(said.place else said.destination) }
    :leave | :outing => Leg { from }
    :other => Leg {}
  }
}
