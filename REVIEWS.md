# Reviews

Each review is of the program as it was then. Since these two, bugs 1, 2, 10, 11 and 12 have been fixed or flagged, within the limits that README.md gives. So has the boat trip in bug 7, and bug 15's dates are flagged when they're in their booking's sentence. The others are open.

## 7 January 2027, at f793c1f

I printed about 400 hand-written trips with the built program, and drove the editor in a terminal: F6, undo and redo, pasting, printing twice, a tiny window, and a file that was linked, replaced, deleted or not UTF-8. I also ran 20,000 scrambled texts, and put a note or [ok] into them. Nothing panicked, no closed note reached a document, and [ok] changed no table in those texts. Saving held up, and a trip of 300 paragraphs takes about 10 ms a key. All the bugs are in reading the prose or printing it.

Each input follows these two lines, which put the traveler in Porto from Mon 3 to Thu 6 May. A slash starts a new line.

    Leave London on 3 May 2027 and fly to Porto.
    Three nights in Porto.

### Bugs, worst first

**1. A booking isn't pinned if a few ordinary words come before its date, and a gap goes unflagged.**

- Input: "Train to Lisbon. / Two nights in Lisbon with breakfast, booked from 7 May."
- Right: Lisbon is from 7 to 9 May, and the night of 6 May is a flagged gap (rules 1 and 2). That's the answer for "Two nights in Lisbon with breakfast from 7 May".
- Did: Lisbon is from **6 to 8 May, with no problems**. The margin has its *, and "With breakfast, booked from 7 May." is a pinned activity.
- The same, a day early with no flag: "Two nights bed and breakfast in Lisbon from 7 May", "Two nights at the Rose and Crown from 7 May" and "Three nights in Lisbon, commencing 7 May".
- Journeys do it too. In "Fly to Paris, France on 7 May. / Three nights in Paris.", the flight is on **6 May, with no problems**. So it is in "Fly to Rome, economy class on 7 May" and "Fly to Rome with Ann and Bob on 7 May".
- Write 6 May in the first input or in the Paris one, and press F6 in Porto's stay. A clash is shown, but the booking **moves to 7 May**.

**2. A night on the way is counted twice if the next words describe it.**

- Input: "Overnight train to Madrid. Spend the night on board. / Two nights in Madrid."
- Right: one night traveling, and Madrid from 7 to 9 May (rules 6 and 10). "Overnight train to Madrid. Sleep on the train." gives one night.
- Did: two nights traveling, a second journey "Madrid to ?", and Madrid from **8 to 10 May, with no problems**.
- The same after "Overnight train to Madrid.": "One night on the train.", "A sleeper is booked." and "The sleeper to Madrid has cabins." Also "Fly to Tokyo, arriving the next day. The flight is overnight."

**3. Words that book no bed add nights, with no flag.**

- Input: "Train to Lisbon. / Two nights in Lisbon. Hire a car at Avis for a week."
- Right: 5 nights, or at least a flag, as there is without "at Avis" (rule 1).
- Did: **12 nights, with no problems**, and a stay at "Lisbon, Avis" from 8 to 15 May.
- "One night you dine at Belcanto." in its place adds a night at "Belcanto". "Take an overnight bag on the train to Madrid." makes that train a night on the way. Neither is flagged.

**4. Nights that are described are neither counted nor flagged.**

- Input: "Train to Lisbon. / Your final three nights are at the Ritz. / Fly home."
- Right: three nights in Lisbon and home on 9 May, or a flag that they aren't counted (rule 10). There's no stay in Lisbon for them to be a part of.
- Did: no stay in Lisbon, and home on **6 May, with no problems**.
- The same for "Spend the last two nights by the sea.", "Spend Thursday night in Lisbon.", "Night at the Ritz.", "1½ weeks in Lisbon." and the bulleted "- Night in Lisbon.", though "Night in Lisbon." counts.

**5. A place that the traveler hasn't reached isn't flagged.**

- Input: "Train to Madrid from central Lisbon."
- Right: a flag that it leaves from Lisbon while the traveler is in Porto (SPEC.md, and rule 5).
- Did: a journey "**Porto** to Madrid", with no problems.
- The same for "Fly home from the airport in Lisbon." and "Fly to Rome out of Lisbon."
- A stay loses its place too. "Two more nights bed and breakfast in Lisbon." and "Two nights at the Ritz, a grand hotel in Lisbon." should be in Lisbon, with the missing journey flagged. Both are booked in **Porto**, with no problems.

**6. An activity is put on the wrong day, with no flag.**

- Input: "Train to Lisbon. / Four nights in Lisbon. The day before your last day, golf."
- Right: Sun 9 May, or a flag, or plain prose that claims no day (rule 12).
- Did: it's in "Activities" on **Mon 10 May**, the last day itself.
- "On your last day but one, golf." is on 10 May too. "On the morning after your first night, golf." is on 6 May, and not 7 May.

**7. An event cuts the trip short.**

- Input: "Train to Lisbon. / Two nights in Lisbon. / Boat trip on 7 May. / Fly home."
- Right: an event on 7 May, home on 8 May, and no problems. An event "takes no night and moves nothing", and "Boat trip on Tuesday" is an activity.
- Did: no activity, 4 nights, the flight home on **7 May**, and a clash of 1 day. [ok] doesn't dismiss a clash.
- The same for "Hike on 7 May.", "Cruise on 7 May." and "Opera on 6 and 7 May."

**8. Common ways to write a date give wrong dates, and a flag about a gap or a clash that isn't there.**

- Input: "Overnight train to Madrid on Thu. 6 May. / Three nights in Madrid." Right: Madrid from 7 to 10 May, with no problems. Did: Madrid from **6 to 9 May**, and a clash. The train isn't pinned.
- Input: "Train to Lisbon. / Three nights in Lisbon, 6—9 May.", with a long dash. Right: 6 to 9 May. Did: **9 to 12 May**, after a gap. So does "from the 6th to the 9th of May".
- Input: "Train to Lisbon. / Two nights in Lisbon, free cancellation until 1 May." Right: 6 to 8 May, whatever is said about 1 May. Did: the stay is pinned from **29 April to 1 May**, and the trip has "No nights yet".
- Input: "Train to Lloret de Mar. / Two nights in Lloret de Mar 6-8 May." Right: 6 to 8 May. Did: a stay in "Lloret" from **6 to 8 March**.

**9. The customer's plan drops a minus sign.**

- Input: "-10C is possible at night."
- Right: those words. Did: the plan says "**10C** is possible at night."

### For the owner to decide

README.md or NOTES.md gives each of these, so they aren't counted as bugs. I tried them, and each could hurt.

- **[ok] can settle a wrong count.** "Two nights in Lisbon. Hire a car for a week. [ok]" books seven more nights in Lisbon, and the plan isn't a draft. The ticket's "for five days" adds none, so an adviser could mark the two alike. Should the mark dismiss a flag on nights that *are* counted?
- **[ok] can hide a real slip.** "Fly to Rome on 31 April. [ok]" flies on 6 May. "Three days in Lisbon. [ok]" and "Stay in Lisbon until 9 May. [ok]" have no nights. None is flagged, even if the mark was put there for other words.
- **[ok] can't dismiss some false alarms.** "Two more nights in the Junior Suite at the Yeatman. [ok]" still has no journey "from Porto to Junior Suite". "We have arranged two nights in Lisbon at the Ritz. [ok]" is still a gap, and "Deposit due on 1 March. [ok]" a clash.
- **Nights that are counted again, with no flag.** After a stay at the Ritz, "Your two nights at the Ritz include breakfast" adds two, and "An extra night at the Ritz is £180" adds one. "Four nights in Lisbon, half board (two nights at the Ritz, two nights at the Avenida)" is eight.
- **Steps that are missed, with no flag.** "Fly Porto - Rome" is no journey, "Stay at the Ritz" is no stay, and "Fly to Tokyo, arriving 09:05 JST +1" takes no night.
- **Brackets.** If "[net 90" isn't closed, "commission 12%" on the next line reaches the customer, in a plan that says it's a draft. If a stray ] comes later, the stays and journeys between them vanish, with no flag.
- **Files.** Ctrl-P replaces another customer's plan of the same name without asking. If the file was changed elsewhere and the terminal is then closed, what was typed since is lost.

## 7 January 2027, a second review, at f0a94fa

The code is the same as in the review above, so I looked where that one didn't. I printed about 400 more trips: nights that aren't booked yet, prices and small print, outings, cruises, journeys that aren't worded "to Lisbon", date ranges, the new year, and text from a word processor. In a terminal I tried F5 and F6 on 20 wordings, the editing keys, two editors on one file, signals, a closed terminal, a missing folder and a private file. No text was lost without warning, and nothing panicked. A paragraph of 40 KB, or a year mistyped as 9027, takes about 60 ms a key.

The inputs follow the same two lines as above, and the bugs are numbered on from there. Bugs 10 to 17 give a wrong answer with no flag.

### Bugs, worst first

**10. Nights that are said to have no bed count as booked.**

- Input: "Train to Lisbon. / Two nights in Lisbon, accommodation to be arranged."
- Right: a flagged gap of two nights, since noticing these is what the program is for (SPEC.md, and rule 1). That's the answer with "hotel" in place of "accommodation".
- Did: a stay in Lisbon from 6 to 8 May, **with no problems**. The plan isn't a draft.
- The same if the comma is followed by "still to be arranged", "accommodation TBC", "not booked" or "no hotel yet". Also "Two nights in Lisbon to be booked." and "Two nights in Lisbon. Hotel to be arranged."

**11. A second stay is lost if it doesn't repeat the word "nights".**

- Input: "Train to Lisbon. / Two nights at the Ritz and three at the Avenida. / Fly home."
- Right: five nights in Lisbon and home on 11 May, or a flag (rule 10). "And two in Sintra" is flagged.
- Did: no stay at the Avenida, and home on **8 May, with no problems**.
- The same for "Two nights in Lisbon, three in Sintra.", "Two nights in Lisbon, followed by three in Sintra." and "Two nights in Lisbon, then three more at the Avenida."

**12. A price, a time of day or a number of guests is booked as nights.**

- Input: "Fly home. / Price for 3 nights: £900."
- Right: the trip has 3 nights, and ends on 6 May (rules 1 and 10).
- Did: **6 nights, with no problems**. The plan has three of "Night in London" after the flight home. "Total: 3 nights." does the same, and "Insurance covers trips of up to 30 nights." adds 30.
- Input: "Train to Lisbon. / Four nights at the Ritz. Dinner for two each night at Belcanto. / Fly home."
- Right: home on 10 May. Did: two nights at "Lisbon, Belcanto", and home on **12 May, with no problems**.
- In its place, "Dinner at 8 Friday night at Belcanto." adds **eight** nights, and "Fado starts at 9 every night at the Clube." adds **nine**. Neither is flagged.

**13. A journey is lost, and the next hotel is put in the town that was left.**

- Input: "Drive to Lisbon with an excursion to Fatima on the way. / Two nights at the Ritz. / Fly home."
- Right: a journey to Lisbon, the Ritz in Lisbon, and a flight from there, or else a flag.
- Did: no drive, a stay at "**Porto**, Ritz", and a flight "**Porto** to London", with no problems. A "Train from Porto to Vigo" straight after the drive isn't flagged (rule 5).
- The hotel is in Porto too after "Your driver takes you to Lisbon.", "Take a taxi to Lisbon.", "Drive to the capital, Lisbon.", "Fly to the island of Madeira." and "Take the ferry for Tangier."
- So it is in "Fly to A Coruña. / Two nights in A Coruña at the Finisterre.", which names the town twice.

**14. An outing or a description moves the traveler for good.**

- Input: "Drive to Braga for lunch and return in the evening. / Two nights at the Yeatman. / Fly home."
- Right: the Yeatman is in Porto, and so is the flight. That's the answer for "Drive to Braga and back."
- Did: a stay at "**Braga**, Yeatman", and a flight "**Braga** to London", with no problems. After the outing, a train from Porto is flagged and one from Braga isn't (rule 5).
- "Drive to Braga, returning the same day." does the same. "Train to Lisbon, home to Belém Tower." puts the next hotel in "Belém Tower", and "Go to Mass at the cathedral." puts it in "Mass".
- Input: "Train to Lisbon. / Two nights with a day trip by train to Sintra. / Fly home." Right: a stay in Lisbon. Did: **no stay to book**, and two nights traveling to Sintra, with no problems.

**15. More bookings aren't pinned, as in bug 1, but by other wordings.**

- Input: "Train to Lisbon. / Two nights at the Ritz, Friday 7 to Sunday 9 May. / Two nights at the Avenida."
- Right: the Ritz from 7 to 9 May, after a flagged gap (rules 1 and 2). That's the answer for "Friday 7 May to Sunday 9 May".
- Did: the Ritz from **6 to 8 May, with no problems**, and the range is a pinned activity. "May 7 through May 9" does the same.
- Input: "Fly to Rome. Your flight is booked for 7 May. / Two nights in Rome." Right: it flies on 7 May, as it does with "The flight". Did: it flies on **6 May, with no problems**. Write 6 May and press F6 in Porto's stay: a clash is shown, but the flight moves to 7 May.
- In Lisbon, "Two nights at the Ritz. Your room is booked from 7 May." and "Check in to the Ritz on 7 May and stay for two nights." check in on **6 May**, with no problems.

**16. A night that's described on the way isn't counted.**

- Input: "Fly through the night to Tokyo. / Two nights in Tokyo."
- Right: one night traveling and Tokyo from 7 May, or a flag (rule 6).
- Did: a journey by day, and Tokyo from **6 May, with no problems**.
- The same for "Take the train to Madrid, traveling through the night." and "Night-time ferry to Plymouth."

**17. A word processor's hyphens and line breaks lose nights.**

- Input: "Train to Lisbon. / A three‑night stay in Lisbon. / Fly home.", with a non-breaking hyphen (U+2011), which looks like any other.
- Right: three nights, or a flag (rule 10). Did: **no stay, with no problems**.
- With that hyphen, "Twenty‑one nights in Lisbon" and "Two‑night ferry to Bilbao" are **one** night each, with no flag.
- Input: paste "# Lisbon", "Train to Lisbon." and "Two nights in Lisbon." with soft line breaks (U+2028) between them.
- Right: a heading, a journey and a stay, since the screen shows three lines. Did: **neither step is counted** or flagged, and the plan prints one line with "�" for each break.

**18. The date of an occasion pins the stay or the flight.**

- Input: "Fly to Rome for your sister's wedding on 8 May. / Three nights in Rome."
- Right: it flies on 6 May, and the wedding is an event. That's the answer for "for the wedding on 8 May".
- Did: the flight is pinned to **8 May**, after a flagged gap of two nights.
- In Lisbon, "Two nights at the Ritz for your anniversary on 7 May." checks in on 7 May, after a gap.

**19. An airline or a vehicle is taken for the place that's left.**

- Input: "Fly British Airways to Rome. / Two nights in Rome."
- Right: a journey from Porto to Rome, with no problems.
- Did: a journey "**British Airways** to Rome", flagged as leaving from British Airways. [ok] doesn't dismiss that, so the plan stays a draft.
- "Hydrofoil to Capri.", "Flights to Rome on 8 May.", "Proceed to Lisbon." and "Take the Alfa Pendular to Lisbon." leave from Hydrofoil, Flights, Proceed and Alfa Pendular.

### For the owner to decide

These follow from README.md or NOTES.md, so they aren't counted as bugs. I tried them, and each could hurt.

- **"The next day" beside a journey is ignored, with no flag.** In "Train to Lisbon. / The next morning, fly to Rome.", both are on 6 May, and nobody notices that the night in Lisbon has no bed. Should it check the journey, as "on Friday" does?
- **Stays and night journeys that are missed, with no flag.** "Stay at the Ritz until Sunday" has no nights. "Fly to Tokyo at 13:20, arriving at 09:05" takes none, so Tokyo is booked a day early.
- **A named lodging hides a repeat.** After "Three nights in Lisbon at the Ritz", each day's "Overnight at the Ritz" adds a night. "Two nights at the Ritz or two nights at the Avenida" is four. Neither is flagged.
- **A town is ignored without its "in".** "Two nights at the Ritz, Lisbon" and "Lisbon: two nights at the Ritz" are booked in Porto, so the missing journey isn't flagged.
- **Words go under a day that they contradict.** After "Overnight train to Madrid.", the paragraph "Dinner is served on board at 8pm." is under the day of arrival. The heading "# Tue 4 May" and its prose are under Mon 3 May.
- **An event on board always clashes.** After "Seven-night cruise to Barcelona.", "Gala dinner on 8 May." is a clash of 5 days, even with [ok]. "On Saturday" works.
