# Notes

## Open questions
- **Does what follows a pinned booking move when an earlier stay grows?** The spec says that everything moves "apart from bookings pinned to a date". Here a step with no date always starts when the one before it ends, so the steps after a pinned booking stay with that booking. Moving them would open a gap behind it.
- **Who gets a night that two bookings claim?** The one that's written later, since the traveler has to be there for its pinned date. Both keep their dates, and the clash is flagged.
- **Is a stay in a new place enough to get there?** It's counted, and the trip goes on from there, but the missing journey is flagged.

## Rules that must always hold
1. Every night of my trip is counted exactly once: as a stay, an overnight journey or a flagged gap.
2. A booking that I pinned to a date never moves.
3. When I lengthen a stay, everything after it moves by as many days, up to the next pinned booking.
4. If the trip runs into a pinned booking, I'm told by how many days.
5. If I leave from a place that I haven't reached, I'm told.
6. What I typed is never lost without my being told.
