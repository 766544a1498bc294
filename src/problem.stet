// What can be wrong with a trip, and how the adviser is told.
import ./calendar { Day, short, with_year }

pub type Problem =
  | gap(first: Day, last_morning: Day)
  | clash(days: Size, pin: Day, reached: Day)
  | missed_event(days: Size, pin: Day, nearest: Day, place: Text?)
  | not_reached(origin: Text, here: Text)
  | never_visited(place: Text)
  | no_journey(here: Text, place: Text)
  | no_departure(assumed: Day)
  | no_year(assumed: Day)
  | no_such_date(text: Text)
  | wrong_weekday(text: Text, day: Day)
  | dates_disagree(nights: Size, start: Day, end: Day)
  | arrival_disagrees(days_later: Size, nights: Size)
  | no_stay(text: Text)
  | no_such_day(text: Text, check_in: Day, checkout: Day)
  | other_day(text: Text, day: Day, is_end: Bool)
  | may_repeat
  | no_length
  | past_calendar
  | uncounted(reason: Uncounted, text: Text)
  | unclear_date(text: Text)
  | loose_date(text: Text, is_journey: Bool)
  | no_capital(word: Text)
  | open_note

// Why some words add nothing to the trip. A `vague_length` doesn't say how many nights, as "a few
// days" and the "three" of "and three at the Avenida" don't.
pub type Uncounted =
  | vague_length
  | part
  | offer
  | after_home
  | repeated_night
  | night_journey
  | route

// A problem, and the paragraph under which it's shown.
pub data Flag { paragraph: Size, problem: Problem }

// Whether it's anything but a gap, a step's clash or wrong place, or a missed event. One check
// raises each of those, and is proved to do so exactly. So whatever else raises flags claims this
// of them.
pub spec fn Problem.is_of_other_kind(self) -> Bool {
  not (@is_of_step() or @is_of_event() or self is :gap(..))
}

pub spec fn Problem.is_of_step(self) -> Bool {
  self is :clash(..) | :not_reached(..) | :no_journey(..)
}

pub spec fn Problem.is_of_event(self) -> Bool { self is :missed_event(..) | :never_visited(_) }

// Whether it's a guess about words that may be innocent, which [ok] dismisses.
pub fn Problem.may_be_false_alarm(self) -> Bool {
  // The mark never hides a date that may be wrong, or a private note that may be printed.
  claim if result {
    @is_of_other_kind()
      and self is not :dates_disagree(..) | :arrival_disagrees(..) | :wrong_weekday(..)
      and self is not :past_calendar | :no_departure(_) | :no_year(_) | :open_note
  }

  match self {
    :uncounted(..) | :no_length | :may_repeat | :no_capital(_) => true
    :unclear_date(_) | :no_such_date(_) | :loose_date(..) => true

    // With [ok], events doesn't raise this, and checks the day against the whole trip instead.
    :never_visited(_) => false

    // The trip doesn't add up, however its words are meant.
    :gap(..) | :clash(..) | :missed_event(..) | :past_calendar => false
    :not_reached(..) | :no_journey(..) | :no_stay(_) | :no_such_day(..) | :other_day(..) => false
    :wrong_weekday(..) | :dates_disagree(..) | :arrival_disagrees(..) => false

    // The dates depend on today's, or the rest of a note may reach the customer.
    :no_departure(_) | :no_year(_) | :open_note => false
  }
}

pub fn flag_all(edit flags: List<Flag>, paragraph: Size, take problems: List<Problem>) {
  claim every flag: Flag {
    flags.has(flag)
      == ((old flags).has(flag) or flag.paragraph == paragraph and (old problems).has(flag.problem))
  }

  for problem in take problems { flags.push(Flag { paragraph, problem }) }
}

pub fn Problem.message(self, departure: Day) -> Text {
  match self {
    :gap(first, morning) => "{nights(morning - first)} with nowhere to sleep, between {short(first, departure)} and {short(morning, departure)}."
    :clash(count, pin, reached) => "Clash of {days(count)}: this is pinned to {short(pin, departure)}, but the trip has already reached {short(reached, departure)}."
    :missed_event(count, pin, nearest, place) => {
      subject = if place is some(name) { "the traveler is in {name}" } else { "the trip runs" }
      limit = if nearest < pin { "until" } else { "from" }
      "Clash of {days(count)}: this is pinned to {short(pin, departure)}, but {subject} only {limit} {short(nearest, departure)}."
    }
    :not_reached(origin, here) => "This leaves from {origin}, but the traveler is in {here}."
    :never_visited(place) => "This is in {place}, which the trip never reaches."
    :no_journey(here, place) => "No journey leads from {here} to {place}."
    :no_departure(day) => "There's no departure day, so dates count from today. Begin with, say, \"Leave on {with_year(day)}\"."
    :no_year(day) => "Give the departure day its year. For now it's taken as {with_year(day)}."
    :no_such_date(text) => "There's no such date as {text}, so it pins nothing."
    :wrong_weekday(text, day) => "{text} has the wrong weekday. That date is {with_year(day)}."
    :dates_disagree(count, start, end) => "The dates here don't agree. It's counted as {nights(count)}, from {short(start, departure)} to {short(end, departure)}."
    :arrival_disagrees(later, count) => {
      day = if later == 1 { "the next day" } else { "{days(later)} later" }
      "The dates here don't agree. It arrives {day}, but it's counted as {nights(count)}."
    }
    :no_stay(text) =>
      "\"{text}\" has no stay to be counted in. Write it after the stay that it's in."
    :no_such_day(text, check_in, checkout) => "\"{text}\" isn't in this stay, which is from {short(check_in, departure)} to {short(checkout, departure)}."
    :other_day(text, day, is_end) => "This {if is_end { "ends" } else { "starts" }} on {short(day, departure)}, which isn't \"{text}\"."
    :may_repeat => "This may repeat the nights before it, and is counted. If they're new nights, say \"more\" or name the lodging."
    :no_length => "Say how many nights this stay is. It isn't counted."
    :past_calendar => "This runs off the calendar, so it isn't counted."
    :uncounted(reason, text) => reason.message(text)
    :unclear_date(text) =>
      "\"{text}\" pins nothing. Write the day's number and the month's name, as in 12 May."
    :loose_date(text, true) => "\"{text}\" doesn't pin the journey. To pin it, put the date straight after the place, as in \"fly to Rome on {text}\"."
    :loose_date(text, false) => "\"{text}\" doesn't pin the stay. To pin its check-in, say \"from\", as in \"two nights in Rome from {text}\"."
    :no_capital(word) => "If \"{word}\" is a place, give it a capital."
    :open_note => "This [ isn't closed, so the rest of its line is private, and isn't read. Later lines aren't private."
  }
}

fn Uncounted.message(self, text: Str) -> Text {
  match self {
    :vague_length => "\"{text}\" isn't counted. Say how many nights, as in \"three nights\"."
    :part => "\"{text}\" isn't counted, since it's a part of the stay before it. To book it, write separate stays."
    :offer => "\"{text}\" isn't counted, since it reads as an offer. To book it, leave out words such as \"costs\" and \"can\"."
    :after_home => "\"{text}\" isn't counted, since it comes after the journey home. To book it, say where, as in \"two nights at home\"."
    :repeated_night => "\"{text}\" isn't counted, since it reads as a part of the journey before it. To add it, say \"then\" or \"more\"."
    :night_journey => "\"{text}\" isn't counted. If it's a night of the trip, say where, as in \"overnight train to Madrid\" or \"overnight in Vigo\"."
    :route => "\"{text}\" isn't counted. A journey needs \"to\", as in \"fly from Lisbon to Rome\"."
  }
}

pub fn nights(count: Int) -> Text { count.with_noun("night", "nights") }

fn days(count: Int) -> Text { count.with_noun("day", "days") }
