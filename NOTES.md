# Notes

## Open questions
- **Does what follows a pinned booking move when an earlier stay grows?** The spec says that everything moves "apart from bookings pinned to a date". Here a step with no date always starts when the one before it ends, so the steps after a pinned booking stay with that booking. Moving them would open a gap behind it.
- **Who gets a night that two bookings claim?** The one that's written later, since the traveler has to be there for its pinned date. Both keep their dates, and the clash is flagged.
- **Is a stay in a new place enough to get there?** It's counted, and the trip goes on from there, but the missing journey is flagged.

## Rules that must always hold
1. Every night of my trip is counted exactly once: as a stay, an overnight journey or a flagged gap.
2. A booking that I pinned to a date never moves.
3. When I lengthen a stay, everything after it moves by as many days, up to the next pinned booking.
4. If the trip runs into a pinned booking, I'm told by how many days.
5. If I leave from a place that I haven't reached, I'm told.
6. What I typed is never lost without my being told.

## Other rules
- The departure day is the date of the first step that has one, if no nights come before it. With none, dates count from today. With no year, it's the next such day. Both are flagged.
- Any other date with no year is the one within half a year of the departure day. A date shows its year only when it's further away than that.
- A date pins the step in its own clause, by its start or, after "until" or a journey's "arriving", by its end. A stay with two dates needs no count of nights. A date by itself makes the trip go on from that day.
- Any other date is an event. It takes no night and moves nothing. It's in the place that it names after "in", or else where the trip has got to in the text, and it clashes if the traveler isn't there that day.
- The trip ends when its last step does. A pinned booking or an event outside the trip is listed on its own date, and its nights aren't counted.
- Days aren't nights: "three days in Porto" is flagged and not counted, as are "a few nights" and "2-3 nights". A date such as 3/5/2027 is flagged and pins nothing. A weekday that doesn't match its date is flagged, and one with no date isn't read.
- A stay that names no place is where the traveler is. "Home" is the place that the trip first leaves, if it leaves one before going anywhere.
- Two names are one place if they differ only in case, accents, hyphens, full stops or a final "Airport" or "Station".
- A step that would run past the year 9999 is flagged and not counted.
- A plan with problems says that it's a draft. Ctrl-P replaces the documents that it wrote before.
- The text is saved within about half a second of a change, and on the way out. If the file was changed elsewhere, it's left alone until Ctrl-O says to overwrite it. Text that's still unsaved at the end is printed to the terminal, and the exit code is 1.
