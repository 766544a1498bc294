# Notes

No question about the spec is open. These rules are about the trip as it's read, within the limits that README.md gives.

## Rules that must always hold
1. Every night of my trip is counted exactly once: as a stay, as a journey's if I spend it on the way, or as a flagged gap. If a night that I describe isn't counted just once, I'm told.
2. Nights that I say have no bed are flagged, and never listed as booked.
3. A booking that I pinned to a date never moves.
4. When I lengthen a stay, everything after it moves by as many days, up to the next pinned booking.
5. If the trip runs into a pinned booking, I'm told by how many days.
6. If I leave from a place that I haven't reached, or board there, I'm told.
7. An activity is on the day of its stay that I named, however that stay moves or changes, or else I'm told.
8. Naming a day never pins or moves a step, and never changes a count of nights. The exception is a night's ride with no destination, such as "Night cruise on Tuesday", which its day makes an activity with no night.
9. F5 and F6 change a stay by exactly one night, however I worded it, or say why they can't.
10. The customer never sees a private note, even [ok], and a note never changes a date. Nor does [ok] change a count of nights or a row of the bookings' tables.
11. What I typed is never lost without my being told.

## Other rules

### The trip
- The departure day is the date of the first step that has one, if no nights come before it. With none, dates count from today. With no year, it's the next such day. Both are flagged.
- The trip ends when its last step does. A pinned booking or an event outside the trip is listed on its own date, and its nights aren't counted.
- A night that two bookings claim goes to the one that's written later.
- A step that would run past the year 9999 is flagged and not counted.

### Places
- A stay that names no place is where the traveler is. One in a new place with no journey to it is counted, and the trip goes on from there.
- "Home" is the place that the trip first leaves, if it leaves one before going anywhere.
- Two names are one place if they differ only in case, accents, hyphens, full stops or a final "Airport" or "Station".

### Dates
- A date with no year takes one from the date that gives the departure day, so that lengthening a first stay "until 5 May" can't change its year. The year at the end of a range is its first date's too, unless the range runs over a new year.
- A date pins the step in its own clause, by its start or, after a stay's "until", "to" or "ending" or a journey's "arriving" or "landing", by its end. A stay with two dates needs no count of nights.
- A date that comes after the bracket of a stay's parts pins the stay, and so does one that opens it, as in "(6-10 May: two nights at the Ritz".
- A date such as 3/5/2027, 9-5-27, 09MAY, "the ninth of May" or "from the 9th" is flagged and pins nothing. A weekday that doesn't match its date is flagged.

### Events
- A date that pins no step is an event, which takes no night and moves nothing. It's in the place that it names after "in", or else where the trip has got to in the text.
- For an event, the traveler is in a place from the day that they get there to the day that they leave it, and in the place that they first leave from the departure day on. An event halfway between two visits is measured against the later.
- An event's date isn't flagged as not pinning a booking if it doesn't exist, or if it opens the sentence and pins a journey. If a sentence has several bookings with no date, gaps among them, the flag names the last before the date.

### Lengths
- Days aren't nights: "three days in Porto" is flagged and not counted, as are "a few nights", "2-3 nights", "half a week", "a week and a half" and "two nights each in".
- A count may be followed by "more" or "extra" and one describing word, which may have hyphens. With up to three other words, as in "three very quiet nights", it's flagged and not counted. So are "3 nts", and a week, some days or "a night" that opens a clause or comes before a place without plainly being a stay, as in "a week relaxing in Crete".
- "7 night cruise" reads as "7-night cruise" does, for 2 to 99 nights, but "two night tours" and "the 22 night bus" give no length. The number in "5-star" is never a count.
- Extra nights that "can be arranged" are an offer, and not a gap.

### Nights on the way
- Away from "arrive" and "land", the figure before a "+1" has to be plainly a time, so "23kg +1 bag" and "room 101 +1" give no night. The full stops of "dep. 13:20" and "arr. 09:05" don't end the sentence.
- An arrival that says both "the next day" and "+2" takes two nights. "One day later" is "a day later".
- An overnight journey with no "to", as in "overnight train Porto-Madrid", is counted only if it says little else, and doesn't just describe the journey before it. With more words, it's flagged, unless the last stay or journey before it is a night on the way, which it's taken to describe.
- A journey among a stay's parts, as in "four nights in Lisbon, including one night on the train to Madrid", is listed with no night.

### Days with no date
- An arrival, or a date by itself, doesn't come between an activity and the stay after it. Nor does "Leave Porto" come between a journey and the stay that its day is counted in. An activity after a stay that isn't counted has no stay.
- After an event with several dates, "the next day" follows the last.
- An activity that names a weekday and a counted day is on the counted one, and is flagged if they disagree.
- In "two nights, with fado from 9pm on Friday", the day is the fado's, though a date would be the stay's.
- A step is flagged once, however many of its named days are wrong.
- A weekday on an arrival checks the journey before it, even from a later sentence. The day in "Leave on Thursday and fly to Rome" checks the flight.
- A journey with no destination that's counted anyway, as "Two-night cruise on Thursday" is, is checked as any journey is. After a "with" or an "including", its day makes an activity on board.
- A day that's named with words which only describe a journey's nights checks that journey, unless the words are flagged. One that's named with a stay that's left out after the journey home checks nothing.

### Headings and private notes
- The notes before a heading's # may be on earlier lines. A heading ends with its line, even if a note runs on from it.
- A pair of brackets that opens in an unclosed note is still private up to its own ].

### The documents
- A date shows its year only when it's over half a year from the departure day.
- The bookings list activities and events by date, and then in the order written. An event with several dates is listed once, on the first.
- In the plan, a heading goes with the paragraph after it, unless it comes before the trip's first step. A paragraph of plain prose goes with the last arrival or check-in.

### Editing
- F5 and F6 change a whole stay and never one of its parts. They keep the word "another" and any private note, and make an "a" or "an" straight before the number suit it. The "A" of "Option A 7 nights" isn't one. If the new words would be read as something else, as "two more nights out" would be with one night, they leave the text alone and say so.
- The text is saved within about half a second of a change, and on the way out. If the file was changed elsewhere, it's left alone until Ctrl-O says to overwrite it. A change that was undone still counts as one on quitting.
