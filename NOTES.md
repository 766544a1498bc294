# Notes

## Open questions
- Should a night on a different vehicle be flagged? The ticket says that nights on the way add nothing straight after an overnight journey, with no flag in the same paragraph. So "Overnight flight to Cairo. One night on the boat." loses the boat's night, which goes against rules 6 and 10. It's built as the ticket says.
- Is a bare arrival a step? For now it is, as README.md defines one, unless it's in the journey's sentence or gives the journey's day of arrival. So "Fly home. Arrive in London. Total: 3 nights." still books three nights, and "Overnight train to Madrid. Arrive in Madrid. A sleeper is booked." still takes two, with no flag.

README.md gives the limits of the rules that were settled.

## Rules that must always hold
1. Every night of my trip is counted exactly once: as a stay, an overnight journey or a flagged gap.
2. A booking that I pinned to a date never moves.
3. When I lengthen a stay, everything after it moves by as many days, up to the next pinned booking.
4. If the trip runs into a pinned booking, I'm told by how many days.
5. If I leave from a place that I haven't reached, I'm told.
6. A night that I describe as spent on the way is counted once, as a journey's.
7. A journey that says where I board is flagged if I'm not there.
8. What I typed is never lost without my being told.
9. F5 and F6 change a stay by exactly one night, however I worded it, or say why they can't.
10. Every night that I describe is counted exactly once, or I'm told.
11. The customer never sees a private note, and a note never changes a date.
12. An activity is on the day of its stay that I named, however that stay moves or changes, or else I'm told.
13. Naming a day never pins or moves a step, and never changes a count of nights. The exception is a night's ride with no destination, which its day makes an activity with no night: "Night cruise on Tuesday", and "Overnight train on Thursday", which is flagged as not counted.
14. The mark [ok] changes no date, no count of nights, and no row of the bookings' tables.
15. The customer never sees the mark.
16. Nights that I say have no bed are flagged, and never listed as booked.

## Other rules
- A step with no date starts when the one before it ends, so the steps after a pinned booking stay with it when an earlier stay grows.
- A night that two bookings claim goes to the one that's written later. Both keep their dates, and the clash is flagged.
- A stay in a new place with no journey to it is counted, and the trip goes on from there, but the missing journey is flagged.
- The departure day is the date of the first step that has one, if no nights come before it. With none, dates count from today. With no year, it's the next such day. Both are flagged.
- Any other date with no year is the one within half a year of the date that gives the departure day, so that lengthening a first stay "until 5 May" can't change its year. A date shows its year only when it's over half a year from the departure day.
- A date pins the step in its own clause, by its start or, after a stay's "until", "to" or "ending" or a journey's "arriving" or "landing", by its end. The year at the end of a range is its first date's too, unless the range runs over a new year. A stay with two dates needs no count of nights. A date by itself makes the trip go on from that day.
- A journey's length in a part of a stay adds nothing, and is flagged: in "four nights in Lisbon, including one night on the train to Madrid", the journey is listed with no night.
- A date in a part of a stay that isn't counted is an event, and doesn't pin the stay. One that comes after the parts' bracket does, and so does one that opens it, as in "(6-10 May: two nights at the Ritz".
- Extra nights that "can be arranged" are an offer, and not a gap. A date in an offer is an event.
- Any other date is an event, unless a "from" gives it to a stay, as below. It takes no night and moves nothing. It's in the place that it names after "in", or else where the trip has got to in the text, and it clashes if the traveler isn't there that day.
- An event's date in the sentence of a stay, a gap or a journey that has no date pins a stay before it, if it's straight after "from" or "commencing". Otherwise it's flagged as not pinning the booking, unless it doesn't exist, or it opens the sentence and pins a journey. If a sentence has several such bookings, the flag names the last before the date.
- For an event, the traveler is in a place from the day that they get there to the day that they leave it, and in the place that they first leave from the departure day on. An event halfway between two visits is measured against the later.
- A day can be named without a date: counted ("on the second day", "your last evening"), by its weekday ("on Tuesday"), or as "the next day". It makes an activity, which goes under that day of its stay in the plan, or is flagged if there's no such stay or day.
- Where a date would pin a stay, a journey to somewhere or leaving a place, a named day only checks it. A step that's on another day is flagged once, with its real date.
- The bookings list each activity that has a day, and each event, by date and then in the order written. An event with several dates is listed once, on the first, and "the next day" follows the last.
- An arrival, or a date by itself, doesn't come between an activity and the stay after it. Nor does "Leave Porto" come between a journey and the stay that its day is counted in. An activity after a stay that isn't counted has no stay.
- A journey with no destination that's counted anyway, as "Two-night cruise on Thursday" is, is checked as any journey is. After a "with" or an "including", its day makes an activity on board.
- A weekday on an arrival checks the journey before it, even from a later sentence. The day in "Leave on Thursday and fly to Rome" checks the flight.
- In "two nights, with fado from 9pm on Friday", the day is the fado's, though a date would be the stay's.
- An activity that names a weekday and a counted day is on the counted one, and is flagged if they disagree.
- A day trip that leaves from the wrong place is flagged even if it's an activity, by rule 5.
- Away from "arrive" and "land", the figure before a "+1" has to be plainly a time, so "23kg +1 bag" and "room 101 +1" give no night. The full stops of "dep. 13:20" and "arr. 09:05" don't end the sentence.
- An arrival that says both "the next day" and "+2" takes two nights. "One day later" is "a day later".
- The trip ends when its last step does. A pinned booking or an event outside the trip is listed on its own date, and its nights aren't counted.
- Days aren't nights: "three days in Porto" is flagged and not counted, as are "a few nights", "2-3 nights", "half a week", "a week and a half" and "two nights each in". A date such as 3/5/2027, 9-5-27, 09MAY, "the ninth of May" or "from the 9th" is flagged and pins nothing. A weekday that doesn't match its date is flagged.
- A count may be followed by "more" or "extra" and one describing word, which may have hyphens. With up to three other words, as in "three very quiet nights", it's flagged and not counted. So are "3 nts", and a week, some days or "a night" that opens a clause or comes before a place without plainly being a stay, as in "a week relaxing in Crete".
- "7 night cruise" reads as "7-night cruise" does, for 2 to 99 nights, but "two night tours" and "the 22 night bus" give no length. The number in "5-star" is never a count.
- An overnight journey with no "to", as in "overnight train Porto-Madrid", is counted only if it says little else, and doesn't just describe the journey before it. With more words, it's flagged, unless the last stay or journey before it is a night on the way, which it's taken to describe.
- A day that's named with words which only describe a journey's nights checks that journey, unless the words are flagged.
- A stay that names no place is where the traveler is, but straight after a journey "home" it needs a lodging, a date or "at home" to be counted. A day that's named with one that isn't counted checks nothing. "Home" is the place that the trip first leaves, if it leaves one before going anywhere.
- Two names are one place if they differ only in case, accents, hyphens, full stops or a final "Airport" or "Station".
- A step that would run past the year 9999 is flagged and not counted.
- F5 and F6 change a whole stay and never one of its parts. They keep the word "another" and any private note, and make an "a" or "an" straight before the number suit it. The "A" of "Option A 7 nights" isn't one. If the new words would be read as something else, as "two more nights out" would be with one night, they leave the text alone and say so.
- Private notes may come before a heading's #, even on earlier lines. A heading ends with its line, even if a note runs on from it. A pair of brackets that opens in an unclosed note is still private up to its own ].
- In the plan, a heading goes with the paragraph after it, unless it comes before the trip's first step. A paragraph of plain prose goes with the last arrival or check-in, even after an activity.
- A private note that says just "ok" dismisses the false alarms under its own paragraph. They aren't shown, colored or counted anywhere, and Ctrl-N passes them by. For the mark, lines that a note joins are one paragraph.
- A false alarm says that words aren't counted, pin nothing, don't pin their booking, may repeat nights or may need a capital, or that an event is in a place that the trip never reaches. Such an event still clashes if it's outside the trip's days.
- The mark dismisses no flag that says the trip doesn't add up, so "Deposit due on 1 March. [ok]" is still a clash, and "Shut on Sunday. [ok]" is still not in its stay. Words that may be real nights, as in "Three days in Lisbon. [ok]", are taken to describe none, and are neither counted nor flagged.
- A plan with problems says that it's a draft.
- The text is saved within about half a second of a change, and on the way out. If the file was changed elsewhere, it's left alone until Ctrl-O says to overwrite it. On quitting after any change, even one that was undone, a missing file is saved again and a replaced one is left alone. Text that isn't in the file by then is printed to the terminal, and the exit code is 1.
