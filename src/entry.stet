// The clauses of a text in order, each with where the traveler is before and after it.
import ./calendar { Day }
import ./clause { Clause, Kind }
import ./outline { Paragraph }
import ./problem { Problem }
import ./route { Leg, Place, Position }
import ./schedule { Bed }

// One clause of the text.
pub data Entry {
  paragraph: Size,
  // Its position among its paragraph's passages.
  passage: Size,
  clause: Clause,
  position: Position,
  // Its position in the schedule, if it's a step that was counted.
  slot: Size? = none,
  // An event has dates but isn't a step: it takes no night and moves nothing.
  event_days: List<Day> = [],
  // What's wrong with the dates or the length that it gives.
  date_problems: List<Problem> = [],
}

pub fn Entry.has_destination(self) -> Bool { @clause.destination is not none or @clause.goes_home }
pub fn Entry.is_step(self) -> Bool { bed_of(@clause.kind) is not none }

// Where the nights of this kind of clause are spent. It's none if the clause isn't a step.
pub table bed_of(kind: Kind) -> Bed? {
  :stay                          => :stay
  :journey                       => :journey
  :unbooked or :leave or :arrive => :nowhere
  :outing or :other              => none
}

// The entries have no dates yet.
pub fn all_in(paragraphs: [Paragraph]) -> List<Entry> {
  var said = List<(Size, Size, Clause)>()
  for number, paragraph in paragraphs {
    for index, passage in paragraph.passages {
      if passage.clause is some(found) { said.push((number, index, found)) }
    }
  }

  positions = route.follow(legs(said.map(each => each.2)))
  var entries = List<Entry>()
  for at, (paragraph, passage, found) in take said {
    entries.push(Entry { paragraph, passage, clause: found, position: positions[at] })
  }

  entries
}

pub fn place_named(name: Text?) -> Place? { name.map(found => Place(found)) }

fn legs(clauses: [Clause]) -> List<Leg> {
  // Home is where the trip sets out from, if it leaves a place before it goes to one.
  first = clauses.first_where(
    said => said.kind is not :other
      and (said.origin else said.destination else said.place) is not none
  )
  home = first?.origin else "home"
  clauses.map(said => leg_of(said, home))
}

fn leg_of(said: Clause, home: Text) -> Leg {
  from = place_named(said.origin)
  match said.kind {
    :journey => {
      goal = said.destination else if said.goes_home { home } else { none }
      Leg { from, to: place_named(goal), is_journey: true }
    }
    :stay | :unbooked | :arrive => Leg { from, to: place_named(said.place else said.destination) }
    :leave | :outing => Leg { from }
    :other => Leg {}
  }
}
