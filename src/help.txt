# Phrases
Leave London on 3 May 2027.              The departure day
Three nights in Porto at the Infante.    A stay, and where it's booked
A week in Crete. Two more nights.        Other lengths
Train to Lisbon. Fly home.               A journey by day
Overnight train from Porto to Madrid.    A night on the way
Two-night ferry to Bilbao.               More than one
Then one night on board.                 A new one needs "then" or "more"
Fly to Tokyo, arriving the next day.     A night on the way, too
Fly to Sydney, landing at 06:10+2.       Two of them
Fly to Tokyo 13:20-09:05+1.              One, as the airline writes it
Catch the ferry at Vigo to Cork.         A journey, and where it's boarded
3 nights Faro. A week on Crete.          Stays, in short
Day trip to Sintra.                      There and back
Two nights to be arranged.               A gap, which stays flagged
Two nights in Rome, not booked.          The same, or "hotel TBC"

# Pins, which the margin marks with *
Fly to Rome on 12 May.                   A journey that never moves
Two nights in Rome, from 12 May.         A stay that never moves
Opera on 13 May.                         Checks that the traveler is there

# Days with no date, which move with their stay
On the second day, a port tasting.       An activity, on that day of the stay
On your last evening, fado.              Or morning, afternoon or night
Your first full day is free.             Neither check-in nor checkout
Flamenco on Tuesday.                     The stay's first Tuesday
Golf on the 2nd Thursday.                A later one
The next day, golf.                      After the last activity or event
Fly to Rome on Friday.                   Checks a step, and doesn't move it
Two more nights until Saturday.          The same, for a checkout
On your last day, drive to Lisbon.       The same, for the day of leaving

# Not read
Begin a line with # for a heading.
Put [private notes] in brackets, on one line or several. The plan omits them.
Places need capitals. The words that were understood are colored.

# False alarms
Put [ok] anywhere in a paragraph to say that its words are as you mean them.
It dismisses the flags about its wording, or an event's unknown place.
Gaps, clashes, wrong places and wrong days stay flagged.

# Keys
Tab, Shift-Tab     The next or the previous screen
F5, F6             Make the stay at the cursor a night shorter or longer
Ctrl-N             Go to the next problem
Ctrl-P             Write the plan and the bookings to files, for printing
Ctrl-Z, Ctrl-R     Undo, redo
Ctrl-Home, -End    The start or the end of the text
Ctrl-Q             Quit. The text is saved as it's typed
