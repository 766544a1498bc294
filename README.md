# Itinerary

A terminal editor for travel advisers. Write the trip as prose, and it works out every date from the departure day and the stays. The margin shows the date and place that each paragraph has reached, and problems appear as you type.

```
*Mon 3 May  Porto           │ Leave London on 3 May 2027 and fly to Porto.
 Thu 6 May  Porto           │ Three nights in Porto.
 Fri 7 May  Madrid          │ Overnight train to Madrid.
*Mon 10 May Madrid          │ Two nights in Madrid, booked from 8 May.
                            │ ! 1 night with nowhere to sleep, between Fri 7
                            │   May and Sat 8 May.
 Mon 10 May London          │ Fly home.
```

## Running it

    stet build
    tmp/main rossi.txt                    # edit a trip, which is made if it's new
    tmp/main rossi.txt --print plan       # the customer's day-by-day plan
    tmp/main rossi.txt --print bookings   # check-in and checkout dates

The file is plain text with a paragraph on each line, and is saved as you type.

| Key | What it does |
|-|-|
| Tab, Shift-Tab | Goes round the text, the day-by-day plan, the bookings and the help |
| F5, F6 | Makes the stay at the cursor a night shorter or longer |
| Ctrl-N | Goes to the next problem |
| Ctrl-P | Writes rossi.plan.txt and rossi.bookings.txt in the working folder |
| Ctrl-Z, Ctrl-R | Undoes, redoes |
| F1, Ctrl-Q | Shows the help, quits |

## What it reads

It reads English, and colors the words that it understood. Places need capitals.

| Write | For |
|-|-|
| Leave London on 3 May 2027. | The departure day |
| Three nights in Porto at the Infante. A week in Crete. | Stays |
| Train to Lisbon. Fly from Lisbon to Rome. Fly home. | Journeys by day |
| Overnight train to Madrid. Two-night ferry to Bilbao. | Nights on the way |
| Fly to Rome on 12 May. Two nights in Rome, from 12 May. | Bookings pinned to a date, which the margin marks with * |
| Opera on 13 May. Day trip to Tivoli on 14 May. | Events, for which the traveler has to be there |
| Two nights to be arranged. | A gap, which stays flagged |
| `# A heading` and `[a private note]` | Text that isn't read. The plan leaves private notes out |

## What's proved

These hold for any list of steps (src/schedule.stet, src/route.stet and src/visits.stet):

- Each night from the departure day to the end of the last step is counted exactly once, as a stay, an overnight journey or a gap, and the three totals add up. In a trip with no clash, every night that's booked is counted as that booking's.
- A pinned step starts on its date and keeps its length, whatever comes before or after it.
- Lengthening a step moves each later one by as many days, up to the next pinned step, and no other step's start.
- A clash is the number of days by which the trip has passed a pinned date. If two steps overlap, the clashes between them add up to at least the overlap.
- A step is marked as leaving from the wrong place exactly when the traveler is known to be somewhere else.
- Given the visits to a place, an event is measured against the nearest day of any of them.

## What's only tested

Turning prose into those steps is only tested: reading lengths, dates and places, giving a date its year, and deciding that two spellings are one place. It goes by rules of thumb, so look at the colors and the margin. Also only tested are finding the visits to a place, turning gaps, clashes and wrong places into the flags that you see, the two documents, the screen and saving.
