# Itinerary

This is a terminal editor for travel advisers. You write a trip as prose while the customer sits across the desk, and it works out every date from the departure day and the stays. It tells you of nights with nowhere to sleep, of clashes with bookings that are pinned to a date, and of journeys that leave from the wrong place. The customer gets a day-by-day plan, and you get the check-in and checkout dates to book.

## Writing a trip

A trip is a text file with a paragraph on each line. From the project's folder, build the program and make one:

```sh
stet build
cat > rossi.txt <<'END'
# The Rossis in Iberia
Leave London on 3 May 2027 and fly to Porto.
Two nights in Porto at the Infante. On the second day, a port tasting.
Overnight train to Madrid. [Ask for a double cabin.]
One night in Madrid, booked from 7 May.
Fly home.
END
```

`tmp/main rossi.txt` opens it in the editor, and would make the file if it were new. The margin shows the date and place that each paragraph has reached, with a * for a pinned date. Problems appear as you type, and Ctrl-Q quits.

```
                            │ # The Rossis in Iberia
*Mon 3 May  Porto           │ Leave London on 3 May 2027 and fly to Porto.
 Wed 5 May  Porto           │ Two nights in Porto at the Infante. On the second
                            │ day, a port tasting.
 Thu 6 May  Madrid          │ Overnight train to Madrid. [Ask for a double
                            │ cabin.]
*Sat 8 May  Madrid          │ One night in Madrid, booked from 7 May.
                            │ ! 1 night with nowhere to sleep, between Thu 6
                            │   May and Fri 7 May.
 Sat 8 May  London          │ Fly home.
```

`tmp/main rossi.txt --print bookings` prints your sheet:

```
From Mon 3 May 2027. 5 nights: 3 in stays, 1 traveling, 1 with nowhere to
sleep.

Stays
Place           Check-in   Checkout   Nights
Porto, Infante  Mon 3 May  Wed 5 May       2
Madrid          Fri 7 May  Sat 8 May       1  pinned

Journeys
Route             Leaves     Arrives    Nights
London to Porto   Mon 3 May  Mon 3 May       0
Porto to Madrid   Wed 5 May  Thu 6 May       1
Madrid to London  Sat 8 May  Sat 8 May       0

Activities
Date       What
Tue 4 May  On the second day, a port tasting.

To settle
Line 5: 1 night with nowhere to sleep, between Thu 6 May and Fri 7 May.
```

`tmp/main rossi.txt --print plan` prints the customer's plan. It leaves out the private note in square brackets, and says that it's a draft as long as the trip has problems:

```
The Rossis in Iberia
! This is a draft, with 1 problem to settle.

Day 1: Mon 3 May 2027
  Leave London on 3 May 2027 and fly to Porto.
  Two nights in Porto at the Infante.
  Night at Infante in Porto (1 of 2).

Day 2: Tue 4 May 2027
  On the second day, a port tasting.
  Night at Infante in Porto (2 of 2).

Day 3: Wed 5 May 2027
  Check out of Infante in Porto.
  Overnight train to Madrid.
  Night on the way to Madrid.

Day 4: Thu 6 May 2027
  Arrive in Madrid.
  ! Nowhere to sleep tonight.

Day 5: Fri 7 May 2027
  One night in Madrid, booked from 7 May.
  Night in Madrid.

Day 6: Sat 8 May 2027
  Check out in Madrid.
  Fly home.

```

To close the gap, change "Two nights" to "Three nights", or press F6 in that paragraph. The train then moves by a day, and the booking in Madrid stays where it is.

| Key | What it does |
|-|-|
| Tab, Shift-Tab | Goes round the text, the day-by-day plan, the bookings and the help |
| F5, F6 | Makes the stay at the cursor a night shorter or longer |
| Ctrl-N | Goes to the next problem |
| Ctrl-P | Writes rossi.plan.txt and rossi.bookings.txt in the working folder. It replaces any that are there without asking, even those of another trip called rossi.txt |
| Ctrl-Z, Ctrl-R | Undoes, redoes |
| F1, Ctrl-Q | Shows the help, quits |

The file is plain text with a paragraph on each line, and is saved as you type. When you quit after changing anything, a file that has gone missing is saved again. One that was replaced is left alone, and your text is printed, with exit code 1. The file isn't watched in between, and text that couldn't be saved isn't kept anywhere if the terminal is closed.

## What's proved and what's only tested

For the trip as the program read it, it's proved that each night is counted exactly once, and that a pinned booking stays on its date. It's also proved that every gap and clash is flagged, and so is leaving a place when the traveler is known to be elsewhere.

Reading your words is only tested. A misread sentence can still lose a night, count one twice or leave a booking unpinned, with no flag, so look at the margin and the colors. [What's still misread](#whats-still-misread) lists the known kinds. Nor is it proved that the program never crashes.

### What's proved

Below, a step is a stay, a journey, a gap that you wrote, or a leaving or an arrival. Most of the claims are under `Trip` in src/trip.stet.

#### Dates

- Each step is counted once, in the order written, or else it's flagged as not counted. One with nights and no date is left out only if it would run past the year 9999.
- A step has the number of nights that it gives. For a journey with an arrival date and no number of nights, the count is only tested.
- A step is on the first date that it gives, whatever comes before or after it. It starts on that date, or ends on it if it's an end, as in "until 8 May" and "landing on 8 May". It's on its other dates too, or else that's flagged. A step with no date starts when the one before it ends.
- A date keeps the day, the month and any year that are written. One that doesn't exist, such as 31 April, is passed over by all these rules.
- Each night from the departure day to the end of the last step is counted exactly once, as a stay, an overnight journey or a gap, and the three totals add up. In a trip with no clash, every night that's booked is counted as that booking's.
- Lengthening a step moves each later one by as many days, up to the next pinned step. No other step starts on a new day. This leaves out lengthening a step that's pinned by its end, as in "until 8 May", which then starts earlier.

#### Flags

- A night with nowhere to sleep is in exactly one flagged gap, and any other night is in none.
- A clash is flagged exactly when the trip has passed a step's pinned start, with the number of days. If two steps overlap, the clashes between them add up to at least the overlap.
- Leaving from the wrong place is flagged exactly when the traveler is known to be somewhere else, and so is reaching a new place with no journey. Whether the words speak of leaving is only tested.
- An event is flagged exactly when the traveler isn't in its place that day. The flag says by how many days it's missed, or that the trip never goes there. In a trip with no clash, the traveler is in a stay's place from check-in to checkout, and in no other on the days between.
- Each of these flags is listed under its own paragraph.

#### The mark [ok]

- A marked paragraph has none of the flags that the mark [dismisses](#false-alarms), and no other flag is removed. It goes by the kind of flag, so it can hide one that was right, and leave one that's wrong.
- The other proved rules hold whatever is marked, with two exceptions in a marked paragraph. A stay that gives no length is left out with no flag. An event in a place that the trip never reaches is flagged exactly when it's outside the trip's days.

#### Days with no date

- Given its stay and the name that was read, an activity is on just the day that the name stands for. If there's no such day it's flagged with the stay's dates, and if it has no stay it's flagged for that. Finding its stay, and the activity or event that "the next day" follows, is only tested.
- A step that isn't on a day that checks it is flagged, with its real date. Finding which step and which end a day checks, and the stay that it's counted in, is only tested.

#### What's shown

- A paragraph's margin has the end of the last step so far, the place that the traveler is in by then, and a pin just when it has a pinned step or an event.
- The bookings have a row for each stay and each journey, in order, with the step's first day, last day and nights. They end with a line for every flag.
- The plan has each day of the trip once, in order and under its date. A day that has a night ends with it, as a stay in the step's place, a night on the way, or "Nowhere to sleep".
- The dates and flags beside the text are always those of the text that the editor holds. That the file and the other tabs keep up with it is only tested.

### What's checked as it runs

That F5 and F6 change one stay by exactly one night is checked on every press, by reading the new text before it's kept. It's proved that a text which passes has the same kinds of step and the same written dates, and that just one stay's nights differ. The rest is only tested: that it's the stay at the cursor, that names, notes and other words are kept, and that an "a" or "an" straight before the number suits it.

### What's only tested

- Reading prose is only tested, and goes by rules of thumb. That covers lengths, dates, arrivals and places, which end of a step a date is for, and nights that are mentioned twice or only offered. It also covers whether a stay has no bed, whether a date beside a booking pins it or is flagged, a count with no "nights", and the nights that are left out after a journey.
- The flags for wording such as "a few nights", a date that doesn't exist, a date's wrong weekday, and a departure with no day or year are only tested.
- Tests check how a named day is read, whether it makes an activity or a check, and that an activity with two different days is flagged. They check that naming a day changes no step's dates or nights, except for a night's ride with no destination. They also cover the table of activities, and an activity's place in the plan.
- The proofs take some things as given, which are only tested. These are the departure day, the year of a date that has none, the nights between two dates, where "home" is and where the trip sets out from, which place an event is in, and whether two spellings are one place.
- The last step to the reader is only tested: writing a day as "Mon 3 May", the words of a flag, and drawing the screen. In the bookings, that's the names, the remarks, a flag's line number, the totals' wording and laying the rows out as tables. In the plan, it's which day the adviser's words and a clash go under, the checkout and arrival lines, and a night's lodging and its "2 of 3".
- Tests check where a private note ends, that it isn't read, and that it reaches neither document.
- Tests check that the mark [ok] and its paragraph are found, that it changes no date or booking, and that dismissed words lose their color.
- Editing and saving are only tested, including the last look at the file on quitting.

Drawn trips (src/drawn.tests) test the whole way from the prose to the flags, the margin on the screen, each day of the plan and each row of the bookings, against a plain model. They leave on any day from the year 1001 to 9998, last a few weeks, and have events, activities, checked steps, gaps, clashes, wrong places, repeated night journeys, marks and pins at either end.

## What's still misread

Each example follows three nights in Porto, from Mon 3 to Thu 6 May 2027. [The reference](#how-prose-is-read) gives each rule's other limits.

### With no flag

| What goes wrong | Example | Write instead |
|-|-|-|
| Words that book no bed add nights. | Hire a car at Avis for a week. | Hire a car at Avis. |
| A stay that names its lodging is counted again. | Two nights at the Ritz. Your two nights at the Ritz include breakfast. | Two nights at the Ritz. Breakfast is included. |
| A choice of stays books both. | Two nights at the Ritz or two nights at the Avenida. | Two nights at the Ritz. [Or the Avenida.] |
| A night journey's length in brackets is a further stay. This is one night on the way, and two in Bilbao. | Overnight ferry to Bilbao (two nights). | Two-night ferry to Bilbao. |
| Some wordings of a stay have no nights. | Your final three nights are at the Ritz. | Three nights at the Ritz. |
| A stay with only a weekday has no nights. | Stay at the Ritz until Sunday. | Three nights at the Ritz until Sunday. |
| Some wordings of a night on the way take no night. | Fly through the night to Tokyo. | Overnight flight to Tokyo. |
| Times alone give a flight no night. | Fly to Tokyo at 13:20, arriving at 09:05. | Fly to Tokyo at 13:20, arriving at 09:05+1. |
| "The next day" beside a journey is ignored, so both of these are on one day. | Train to Lisbon. The next morning, fly to Rome. | Train to Lisbon. One night in Lisbon. Fly to Rome. |
| A word processor's non-breaking hyphen (U+2011) loses nights. | A three‑night stay at the Ritz. | A three-night stay at the Ritz. |
| Its soft line break (U+2028) doesn't end a line, so a heading hides what follows. | "# Lisbon", a soft break, and "Train to Lisbon." | The same, with Enter between them. |
| A date in the next sentence may not pin its booking. | Two nights at the Ritz. Your room is booked from 7 May. | Two nights at the Ritz from 7 May. |
| Some journeys are lost, so the next hotel is put in the town that was left. | Take a taxi to Lisbon. | Drive to Lisbon. |
| Names with a hyphen before the way of traveling are only prose. | Porto-Lisbon by train. | Porto to Lisbon by train. |
| An outing or a description moves the traveler for good. | Drive to Braga for lunch and return in the evening. | Drive to Braga and back. |
| An outing turns its stay into nights on the way. | Two nights with a day trip by train to Sintra. | Two more nights. Day trip by train to Sintra. |
| A place that's left isn't checked if a word comes before its name. | Train to Madrid from central Lisbon. | Train to Madrid from Lisbon. |
| Picking up a car isn't checked as leaving that place. | Pick up the car in Lisbon and drive to Faro. | Pick up the car and drive from Lisbon to Faro. |
| A stay loses a town that comes after other words, and is booked in Porto. | Two nights at the Ritz, a grand hotel in Lisbon. | Two nights at the Ritz in Lisbon. |
| So does one whose town has no "in". | Two nights at the Ritz, Lisbon. | Two nights at the Ritz in Lisbon. |
| A day that's counted from another is taken for that other day. | The day before your last day, golf. | On the third day, golf. |
| Plain prose and headings go under a day that they may contradict. This dinner is on the day of arrival. | "Overnight train to Madrid.", and on the next line "Dinner is served on board at 8pm." | The same, on one line. |
| The plan drops a minus sign that opens a paragraph. | -10C is possible at night. | It may be -10C at night. |
| [ok] dismisses the flag on nights that are wrongly counted. This books seven. | Hire a car for a week. [ok] | Hire a car. |
| [ok] hides a real slip, even if it was put there for other words. This flies on 6 May. | Fly to Rome on 31 April. [ok] | Settle a paragraph's true flags before you mark it. |

### With a flag

Most of these flags are about a gap, a clash or a place that the trip doesn't really have, and [ok] doesn't dismiss those.

| What goes wrong | Example | Write instead |
|-|-|-|
| A "TBC" after a colon makes the stay a gap. | Two nights at the Ritz. Price: TBC. | Two nights at the Ritz. Price TBC. |
| So does any "arranged" among its words. | We have arranged two nights at the Ritz. | We have booked two nights at the Ritz. |
| A night journey is flagged as not being on the last evening, since it leaves on the checkout day. | On your last evening, take the overnight train to Madrid. | On your last day, take the overnight train to Madrid. |
| Some events cut the trip short, as a date by itself does. | Hike on 4 May. | Hiking tour on 4 May. |
| A full stop after a weekday parts a date from its booking. | Overnight train to Madrid on Thu. 6 May. | Overnight train to Madrid on Thu 6 May. |
| Some ranges are read as their last date. This stay starts on 9 May. | Three more nights, 6—9 May. | Three more nights, 6-9 May. |
| Other ranges don't pin their stay. | Two nights at the Ritz, Friday 7 to Sunday 9 May. | Two nights at the Ritz, Friday 7 May to Sunday 9 May. |
| The end of a name is read as a month. | Train to Lloret de Mar. Two nights in Lloret de Mar 6-8 May. | Train to Lloret de Mar. Two nights in Lloret de Mar, 6-8 May. |
| A date in the small print pins the stay. | Two more nights, free cancellation until 1 May. | Two more nights. [Free cancellation until 1 May.] |
| An occasion's date pins the journey or the stay. | Fly to Rome for your sister's wedding on 8 May. Three nights in Rome. | Fly to Rome for the wedding on 8 May. Three nights in Rome. |
| A date that has nothing to do with the trip is a clash. | Deposit due on 1 March. | [Deposit due on 1 March.] |
| An event on board always clashes. | Seven-night cruise to Barcelona. Gala dinner on 8 May. | Seven-night cruise to Barcelona. Gala dinner on Saturday. |
| An airline or a vehicle is taken for the place that's left. | Fly British Airways to Rome. | Fly to Rome with British Airways. |
| A room's name is taken for a place. | Two more nights in the Junior Suite at the Yeatman. | Two more nights at the Yeatman, in a junior suite. |

## How prose is read

The rest of this page is a reference. The program reads English, and colors the words that it understood. Places need capitals.

| Write | For |
|-|-|
| Leave London on 3 May 2027. | The departure day |
| Three nights in Porto at the Infante. A week in Crete. | Stays |
| Train to Lisbon. Fly from Lisbon to Rome. Fly home. | Journeys by day |
| Overnight train to Madrid. Two-night ferry to Bilbao. | Nights on the way |
| Fly to Rome on 12 May. Two nights in Rome, from 12 May. | Bookings pinned to a date, which the margin marks with * |
| Opera on 13 May. Day trip to Tivoli on 14 May. | Events, for which the traveler has to be there |
| On the second day, golf. Fado on Tuesday. The next day, a walk. | Activities, which move with their stay |
| Fly to Rome on Friday. On your last day, drive to Lisbon. | Steps that are checked, and not pinned |
| Two nights to be arranged. Two nights in Rome, not booked. | A gap, which stays flagged |
| `# A heading` and `[a private note]` | Text that isn't read. Both documents leave private notes out |
| `[ok]` | A private note that dismisses its paragraph's false alarms |

### Private notes

- A note runs to the ] that pairs with its [, even on a later line, and may have pairs of its own. So a stray ] further down closes a [ that was left open, and hides all that's between.
- One that's never closed hides only the rest of its line, and is flagged. Its later lines are read and printed. In "[markup [code] 40%", the first [ is never closed.
- Notes may come before a heading's #, as in "[net 90] # Two weeks in Spain", but a space or a word at the start of the line makes it prose.
- A line break inside a note doesn't end a sentence, so put the full stop before the note. A sentence that goes on after it is one paragraph, whose margin and line number are its first line's.

### False alarms

Put `[ok]` anywhere in a paragraph to say that its words are as you mean them, as in "Booking ref 12-34-56. [ok]". Its false alarms are then gone from the screen, the count, Ctrl-N and both documents, until you delete the mark. It changes no date, night or booking.

| The mark | Flags |
|-|-|
| Dismisses | Words that aren't counted or pin nothing, a date that doesn't pin the booking beside it, a stay that may repeat the nights before it, a word that may need a capital, and an event in a place that the trip never reaches |
| Leaves | Gaps, clashes, leaving from the wrong place, a missing journey, a named day or a weekday that doesn't fit, dates that disagree or run off the calendar, a departure with no day or year, and a [ that isn't closed |

- The note says just "ok", in any case, with or without spaces around it. "[ok with the hotel]" and "[price [ok] by phone]" are ordinary notes. As any note does, it divides a word that it's put inside.
- For the mark, lines that a note joins are one paragraph, even where each has its own margin.
- It covers what you add to the paragraph later, too. "A few nights in Lisbon. [ok]" has no nights, and no flag.
- "Port tasting in Gaia on 4 May. [ok]" may be on any day of the trip, wherever the traveler is. On a day outside the trip, it's flagged as a clash.

### Nights with no bed

A stay is a gap if it says "to be arranged", "to be booked", "not booked", "not yet booked", "no hotel yet", "TBC" or "TBA". [ok] doesn't dismiss it.

- The phrase is in the stay's own clause, which a "with" or an "including" ends. Or it follows in that sentence or the paragraph's next one, with no step between, in a clause that adds only "accommodation", "hotel", "room", "still", "with", "the" or "is". It may also be in a clause that gives the stay its date or its lodging, as in "Two nights in Lisbon, hotel to be booked from 7 May".
- Any other word leaves the stay booked, with no flag. That's right for "Dinner is not booked", and wrong for "Your hotel is not booked" and "Hotel and dinner to be booked". So do other wordings, such as "to be confirmed", and a phrase in an earlier sentence or a later paragraph.
- A phrase by itself is taken to be about the last stay, even in "Two nights in Lisbon. Opera on 7 May, TBC", so write "Opera TBC on 7 May". Before a colon and a step, it's about that step: "Not booked: two nights in Lisbon".
- "Arranged", "unbooked", "TBC" and "TBA" make a gap anywhere among a stay's own words, even in "Two more nights with dinner TBC".
- A name ends where a phrase begins, so "Fly to Rome TBC" goes to Rome.

### A single night

- A night that's written with "one", "1", "another" or "an extra" counts wherever two nights would, with or without one describing word: "One more night with breakfast", "An extra quiet night B&B", "Another night's stay".
- The exception is a phrase such as "night train", "night out" or "night tour", so "Another night out in Porto" isn't a stay. These are known from a list of vehicles and outings (src/lengths.stet), and one that isn't on it, such as "another night picnic", counts. A bare "one night" or "1 night" counts even before "out".
- "A night" counts only where it's plainly a stay, as in "a night in Évora". "A night with breakfast" is flagged and not counted, so write "one night". "A night at the Opera" is a stay, as "a night at the Ritz" is, and "Stay at the Ritz", with no length or dates, is only prose.

### Words that book no bed

- When the last step is a journey that says "home", a stay with no place, lodging, date or "at home" isn't counted, and is flagged: "Fly home. Price for 3 nights: £900." So is a true stay, such as "Two more nights". A gap is still a gap.
- That's the whole rule. The price is booked as nights, with no flag, after "Fly to London", after a further step such as "Arrive in London", or if it says "3 nights in London". An arrival isn't a further step if it's in the journey's sentence, or gives its day as [Arrivals](#arrivals) says.
- A number before "each" or "every", or between "at" and a weekday, is no length, and isn't flagged: "Dinner for two each night", "Dinner at 8 Friday night". Any other number before a weekday's night counts, so "One Friday night at the Ritz" is a stay, and so is "Dinner for two Friday night at Belcanto". Write "on Friday night".

### Arrivals

| Write | For |
|-|-|
| Fly to Tokyo, arriving the next day. Fly to Tokyo. Land the following morning. | One night on the way |
| Fly to Tokyo, arriving the next afternoon (or evening, or night), a day later, or the day after. | The same |
| Fly to Tokyo, arriving at 07:15+1. Fly to Sydney, landing at 06:10 (+2). | One night or two, even if it says "overnight" |
| Fly to Tokyo 13:20-09:05+1. Fly to Tokyo, dep 13:20 arr 09:05+1. | The same |
| Fly to Sydney on 6 May, arriving on 8 May. | The nights between the dates, even if it says "overnight" |
| Two-night ferry to Bilbao on 6 May, arriving on 7 May. | The journey's own nights, and a flag because its arrival disagrees |

- The arrival is in the journey's sentence or opens the next one, which may be on the next line. Any later, it gives no night. Nor does "the day after the wedding", "a day later than Ann" or "your luggage arrives the next day".
- A "+1" or "+2" comes straight after a time of day. In the journey's sentence, any time that follows the journey will do, even a dinner's, up to the next journey, and the largest counts. A time before the journey doesn't, as in "the 22:00-06:00+1 train to Madrid". In the next sentence, it takes "arrive" or "land". A phone number gives no night, and nor does "+3", "09:05 JST +1", or "[+1]", which is a private note.
- The leaving date may come just before, as in "Leave Porto on 6 May and fly to Sydney", but not in an earlier sentence. An arrival date alone gives no nights: "Fly to Sydney, arriving on 8 May" is a journey by day, on 8 May.
- "Landing on 8 May" reads just as "arriving on 8 May" does, with or without a leaving date. "The landing beaches" and "your guide lands on 8 May" aren't a journey's landing.
- A range gives a journey no nights, since it could be the time on the way or the time there. The journey leaves on the first date, and is flagged unless its other words make it arrive on the second: "Two-night ferry to Bilbao, 6-8 May" agrees, and "Fly to Rome, 6-9 May" doesn't.
- "Returning on 9 May" and "until 9 May" aren't arrivals, and nor is a date on which you go on to arrive somewhere else.
- "Arriving the next day after a night on the plane" is one night, and so is "after an overnight flight". For another, write "then a night on the boat".

### Dates

- After a date, four digits from 0000 to 2359 that could be a time are one, as in "6 May 1430", unless they begin with 20. So write half past eight as 20:30, and the year 2130 as in 2130-05-06.
- A lower-case "may" before "be", "have" or "not" isn't a month. Any other is, so "Room 12 may suit you" is pinned to 12 May.
- A date with no year is within half a year of the departure. On a trip that leaves on 3 May, "3 December" is the December before, and is flagged as a clash, so a long trip needs its years written.
- "Boat trip on 4 May" is an event, as "Boat tour on 4 May" is, and so is any way of traveling before "trip", except "return". It's still a journey if it has a destination or is overnight, and a place that it leaves from is checked. Without "trip", "Cruise on 4 May" and "Hike on 4 May" read as a date by itself, from which the trip goes on.
- A step that a pinned booking has overtaken keeps its date, and the traveler counts as there on that day. So the clash is flagged, but an event there on that day isn't, until the clash is settled.

### Dates beside a booking

Words between a booking and its date can make the date an event. If a stay or a journey in that sentence has no date, then:

| Write | And the date |
|-|-|
| Two nights in Lisbon with breakfast, booked from 7 May. Two nights in Lisbon, commencing 7 May. | Pins the stay, since it's after the stay and straight after "from" or "commencing" |
| Fly to Paris, France on 7 May. Two nights at the Ritz, moved to 7 May. Opera on 5 May, train to Lisbon. | Is still an event, and is flagged as not pinning the booking |
| Fly to Paris for the wedding on 8 May. Two nights in Lisbon, with a car from 7 May. | Is only an event, since its clause begins with "with", "for" or "including" |
| Opera on 5 May, then train to Lisbon. | Is only an event, since a "then" comes between. So is a date in a stay's parts or in an offer |

- "From" pins the last stay before it, whatever the words between. So "Two nights in Lisbon and golf from 7 May" pins the stay, and the golf needs its own sentence. A stay that names no place or lodging takes the place that's named with the date.
- A true event is flagged too, as in "Two nights in Lisbon, opera on 7 May". Give it its own sentence, or mark it [ok].
- A date in another sentence raises no flag, so "Fly to Rome. Your flight is booked for 7 May" isn't pinned. Nor is "Fly to Rome, with Ann on 7 May".
- A stay's colon, bracket or "including" holds parts from its first length or count on, so the date in "Two nights in Lisbon (moved to 7 May)" is flagged.

### Days with no date

| Write | For |
|-|-|
| On the second day. Your 2nd day. On the final day. | A day of the stay, from check-in to checkout |
| On your first afternoon (or evening, or night). | The same, leaving out the checkout day |
| On your last morning. | The same, leaving out the check-in day |
| Your first full day. | The same, leaving out both |
| On Tuesday. On the Tuesday. On the second Tuesday. | The stay's first Tuesday, or a later one |
| The next day. The following morning (or afternoon, evening or night). | The day after the stay's previous activity or event, or after check-in |

A named day makes an activity, which belongs to the last stay before it. If a journey has come since, it belongs to the next step, if that's a stay. A gap that you wrote, or a journey of two nights or more, serves as a stay. In the plan, its words go under its day, with the plain sentences that follow them in the paragraph. The bookings list it under "Activities", along with the events. If it has no stay, or its stay has no such day, it's flagged and placed as plain prose is.

Where a date would pin a stay, a journey to somewhere or leaving a place, a named day only checks it, and the step is flagged if it's on another day. A weekday checks the end that a date would pin, and may follow "from" or "until" there. A counted day checks the day of leaving, in the stay before. With no such stay, or on an arrival or a stay, it's only prose, and isn't colored.

- A count is "first" to "twentieth", a figure such as "21st", "last" or "final". These are only prose, with no flag: "Day 2", "on Mondays", "on Tue", "till Friday", "the second day" with no "on", "on the twenty-first day", "on the last day of the festival", and "on the last night train", which is a night train.
- "The next day" has to open a sentence that has no step or arrival, so "On the next day" and "Rest the next day" are prose. After an activity that has no day, it's flagged too.
- A named day goes with the words that a date would. So "On Tuesday, golf, then fly to Rome" and "Boat trip from Gaia on Tuesday" are checked as leavings, and make no activity. In "Three nights in Porto: on the second day, golf", the day is the stay's, and is only prose. Give the activity its own sentence. Straight after a journey, "On the second day, arrive early at the castle" is taken for its arrival.
- An activity has one day. "Golf on Tuesday or on Wednesday" and "On Tuesday, golf, on Wednesday, tennis" are on Tuesday, and flagged, so divide them with a full stop, a semicolon or "and". "On Tuesday and Wednesday" is just on Tuesday, with no flag. An event keeps its date, and is flagged if it names another day.
- An activity's place isn't checked, but "Day trip from Lisbon on Tuesday" is still flagged if the traveler isn't in Lisbon. Any words can be one, even "Shut on Monday".
- With no destination and no number of nights, "Night cruise on Tuesday" is an activity, and takes no night. So is "Overnight train on Thursday", which is flagged as not counted, so say where it goes.

### Nights that are mentioned twice

- In "Four nights in Lisbon: two nights at the Ritz and two nights at the Avenida", only the four count. After a stay's length, the lengths that follow a colon or "including" add nothing, even a journey's, up to "then" or the end of the sentence. Each is flagged, so that you can write separate stays. After just a comma, they count.
- A round bracket that opens in a stay's own clause, after its length, holds parts too: "Four nights in Lisbon (two nights at the Ritz, then two nights at the Avenida)". They end where it closes on that line, and one that isn't closed works as a colon does. Any other bracket's nights count, as in "Two nights in Lisbon, then drive to Faro (three nights)". A comma ends the stay's clause unless only its names and dates follow, so after "Four nights in Lisbon, half board" the parts are counted again, with no flag.
- "Your three nights include breakfast" counts, but is flagged as perhaps repeating the nights before it. So is any stay that follows another in the same place with no journey or gap between, unless it has its own lodging or date, or says "more", "another" or "extra".

### A night on the way that's described again

When the last step is a journey to somewhere that has nights, further nights on the way add nothing, unless they have a date or another destination. So "Overnight train to Madrid. Spend the night on board." is one night, and so it is with "A sleeper is booked" or "The sleeper to Madrid has cabins".

- The words are flagged as not counted if they're in a later paragraph, give more nights than the journey has, or leave from where it ends. If they leave from some third place, that's flagged.
- They count if their clause says "more", "another" or "extra", or a "then" comes before them in their sentence and after the journey. That goes even for "The sleeper to Madrid has extra cabins".
- **A new night needs one of those words.** In "Overnight flight to Cairo. One night on the boat.", the boat's night is lost, with no flag. "Followed by" and "a second night" don't help.
- After a further step, such as "Arrive in Madrid", the words count again. An arrival isn't a further step if it's in the journey's sentence, or gives its day as [Arrivals](#arrivals) says. "One night in a couchette" is a stay, and counts.

### A second stay with no "nights"

- In "Two nights at the Ritz and three at the Avenida", the "three" isn't counted, and is flagged, so write "three nights". Such a count follows a stay in its sentence, outside its parts, straight after a comma, "and", "then" or "followed by". It comes before "at" or "in" and a name, with or without "more".
- It's flagged even if it counts something else, as in "Two nights in Lisbon, with two dinners here and one at Belcanto", which needs [ok].
- Any other count is lost with no flag: "; three at the Avenida", "plus three at the Avenida", "and three on Madeira", "and three at the lovely Avenida", or "Three at the Avenida" in a sentence of its own.
- After a stay's colon or in its bracket, a count is a part of the stay, and isn't flagged. After "including", that takes a count straight away or a length before it.

### Nights that are only offered

- A stay that says "another", "extra" or "more" is only an offer if its own clause says "cost", "costs", "can", "could", "might" or "on request": "An extra night at the Yeatman costs £180". It isn't counted, and is flagged.
- That's the whole rule. "Two more nights so you can rest" is an offer until it has its comma. "Two nights at the Yeatman cost £600", "An extra night is £180" and "An extra night, on request" are booked, with no flag.

### Where a journey leaves from

- "Board the train in Lisbon to Madrid" and "Catch the ferry at Santander to Plymouth" leave from Lisbon and Santander. The name is before the "to", in the journey's own clause, and no place comes after "from". Elsewhere in the sentence it takes the word "board": "Train to Madrid, boarding in Lisbon" and "In Lisbon, board the train to Madrid" leave from Lisbon, but "In Lisbon, train to Madrid" doesn't. A name with "Hotel" doesn't count but any other does, even in "Fly in Business Class to Rome".
- "Fly back from Lisbon" and "Board the train in Lisbon" have no destination, so they aren't journeys, but they're flagged if the traveler isn't in Lisbon. That takes a clause which says little else. Straight after a journey from Lisbon, they're only remarks on it.
- "Fly Lisbon-Rome" isn't counted, since a hyphen may be a part of a name, and is flagged as needing "to". That takes a way of traveling straight before the names, in a clause with no "to". "Fly Lisbon - Rome", "Flight TP830 Lisbon-Rome" and "Fly Lisbon-Rome to see Ann" are only prose, with no flag.
- "By air", "by road" and "by sea" work as "by plane" does. "By the sea" doesn't.

### Where a stay is

- "3 nights Faro" and "Three nights on Santorini" are in Faro and Santorini, unless the stay names a place with "in". The name is straight after the length or the stay's "on", so "3 nights, Faro" names no place.
- A name with "Hotel" is a lodging, and any other is a place, so write "3 nights at the Hilton". Board terms there, such as B&B, Half Board and All Inclusive, are neither. After "in" or "at" they're a part of the name, so write "in Faro, B&B".
- A name may go on with "You", or with a month that has no day or year after it, as in "the Only You" and "Cape May". It can't begin with one, and it ends at "and", so "Bosnia and Herzegovina" is Bosnia.
- A train or a ship isn't a place, if it's called one or has a name like the Orient Express, the Queen Mary or the MS Nordlys. Only "on the train", "on board" and the like make those nights a journey's.
- "Check in to the Yeatman" and "check into the Yeatman" name a lodging. No other "to" does: "Transfer to the Ritz" is read as a journey to a place called Ritz, so write "to the Ritz Hotel" or "check in to the Ritz".
