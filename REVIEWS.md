# Reviews

## 7 January 2027, at f793c1f

I printed about 400 hand-written trips with the built program, and drove the editor in a terminal: F6, undo and redo, pasting, printing twice, a tiny window, and a file that was linked, replaced, deleted or not UTF-8. I also ran 20,000 scrambled texts, and put a note or [ok] into them. Nothing panicked, no closed note reached a document, and [ok] changed no table in those texts. Saving held up, and a trip of 300 paragraphs takes about 10 ms a key. All the bugs are in reading the prose or printing it.

Each input follows these two lines, which put the traveler in Porto from Mon 3 to Thu 6 May. A slash starts a new line.

    Leave London on 3 May 2027 and fly to Porto.
    Three nights in Porto.

### Bugs, worst first

**1. A booking isn't pinned if a few ordinary words come before its date, and a gap goes unflagged.**

- Input: "Train to Lisbon. / Two nights in Lisbon with breakfast, booked from 7 May."
- Right: Lisbon is from 7 to 9 May, and the night of 6 May is a flagged gap (rules 1 and 2). That's the answer for "Two nights in Lisbon with breakfast from 7 May".
- Did: Lisbon is from **6 to 8 May, with no problems**. The margin has its *, and "With breakfast, booked from 7 May." is a pinned activity.
- The same, a day early with no flag: "Two nights bed and breakfast in Lisbon from 7 May", "Two nights at the Rose and Crown from 7 May" and "Three nights in Lisbon, commencing 7 May".
- Journeys do it too. In "Fly to Paris, France on 7 May. / Three nights in Paris.", the flight is on **6 May, with no problems**. So it is in "Fly to Rome, economy class on 7 May" and "Fly to Rome with Ann and Bob on 7 May".
- Write 6 May in the first input or in the Paris one, and press F6 in Porto's stay. A clash is shown, but the booking **moves to 7 May**.

**2. A night on the way is counted twice if the next words describe it.**

- Input: "Overnight train to Madrid. Spend the night on board. / Two nights in Madrid."
- Right: one night traveling, and Madrid from 7 to 9 May (rules 6 and 10). "Overnight train to Madrid. Sleep on the train." gives one night.
- Did: two nights traveling, a second journey "Madrid to ?", and Madrid from **8 to 10 May, with no problems**.
- The same after "Overnight train to Madrid.": "One night on the train.", "A sleeper is booked." and "The sleeper to Madrid has cabins." Also "Fly to Tokyo, arriving the next day. The flight is overnight."

**3. Words that book no bed add nights, with no flag.**

- Input: "Train to Lisbon. / Two nights in Lisbon. Hire a car at Avis for a week."
- Right: 5 nights, or at least a flag, as there is without "at Avis" (rule 1).
- Did: **12 nights, with no problems**, and a stay at "Lisbon, Avis" from 8 to 15 May.
- "One night you dine at Belcanto." in its place adds a night at "Belcanto". "Take an overnight bag on the train to Madrid." makes that train a night on the way. Neither is flagged.

**4. Nights that are described are neither counted nor flagged.**

- Input: "Train to Lisbon. / Your final three nights are at the Ritz. / Fly home."
- Right: three nights in Lisbon and home on 9 May, or a flag that they aren't counted (rule 10). There's no stay in Lisbon for them to be a part of.
- Did: no stay in Lisbon, and home on **6 May, with no problems**.
- The same for "Spend the last two nights by the sea.", "Spend Thursday night in Lisbon.", "Night at the Ritz.", "1½ weeks in Lisbon." and the bulleted "- Night in Lisbon.", though "Night in Lisbon." counts.

**5. A place that the traveler hasn't reached isn't flagged.**

- Input: "Train to Madrid from central Lisbon."
- Right: a flag that it leaves from Lisbon while the traveler is in Porto (SPEC.md, and rule 5).
- Did: a journey "**Porto** to Madrid", with no problems.
- The same for "Fly home from the airport in Lisbon." and "Fly to Rome out of Lisbon."
- A stay loses its place too. "Two more nights bed and breakfast in Lisbon." and "Two nights at the Ritz, a grand hotel in Lisbon." should be in Lisbon, with the missing journey flagged. Both are booked in **Porto**, with no problems.

**6. An activity is put on the wrong day, with no flag.**

- Input: "Train to Lisbon. / Four nights in Lisbon. The day before your last day, golf."
- Right: Sun 9 May, or a flag, or plain prose that claims no day (rule 12).
- Did: it's in "Activities" on **Mon 10 May**, the last day itself.
- "On your last day but one, golf." is on 10 May too. "On the morning after your first night, golf." is on 6 May, and not 7 May.

**7. An event cuts the trip short.**

- Input: "Train to Lisbon. / Two nights in Lisbon. / Boat trip on 7 May. / Fly home."
- Right: an event on 7 May, home on 8 May, and no problems. An event "takes no night and moves nothing", and "Boat trip on Tuesday" is an activity.
- Did: no activity, 4 nights, the flight home on **7 May**, and a clash of 1 day. [ok] doesn't dismiss a clash.
- The same for "Hike on 7 May.", "Cruise on 7 May." and "Opera on 6 and 7 May."

**8. Common ways to write a date give wrong dates, and a flag about a gap or a clash that isn't there.**

- Input: "Overnight train to Madrid on Thu. 6 May. / Three nights in Madrid." Right: Madrid from 7 to 10 May, with no problems. Did: Madrid from **6 to 9 May**, and a clash. The train isn't pinned.
- Input: "Train to Lisbon. / Three nights in Lisbon, 6—9 May.", with a long dash. Right: 6 to 9 May. Did: **9 to 12 May**, after a gap. So does "from the 6th to the 9th of May".
- Input: "Train to Lisbon. / Two nights in Lisbon, free cancellation until 1 May." Right: 6 to 8 May, whatever is said about 1 May. Did: the stay is pinned from **29 April to 1 May**, and the trip has "No nights yet".
- Input: "Train to Lloret de Mar. / Two nights in Lloret de Mar 6-8 May." Right: 6 to 8 May. Did: a stay in "Lloret" from **6 to 8 March**.

**9. The customer's plan drops a minus sign.**

- Input: "-10C is possible at night."
- Right: those words. Did: the plan says "**10C** is possible at night."

### For the owner to decide

README.md or NOTES.md gives each of these, so they aren't counted as bugs. I tried them, and each could hurt.

- **[ok] can settle a wrong count.** "Two nights in Lisbon. Hire a car for a week. [ok]" books seven more nights in Lisbon, and the plan isn't a draft. The ticket's "for five days" adds none, so an adviser could mark the two alike. Should the mark dismiss a flag on nights that *are* counted?
- **[ok] can hide a real slip.** "Fly to Rome on 31 April. [ok]" flies on 6 May. "Three days in Lisbon. [ok]" and "Stay in Lisbon until 9 May. [ok]" have no nights. None is flagged, even if the mark was put there for other words.
- **[ok] can't dismiss some false alarms.** "Two more nights in the Junior Suite at the Yeatman. [ok]" still has no journey "from Porto to Junior Suite". "We have arranged two nights in Lisbon at the Ritz. [ok]" is still a gap, and "Deposit due on 1 March. [ok]" a clash.
- **Nights that are counted again, with no flag.** After a stay at the Ritz, "Your two nights at the Ritz include breakfast" adds two, and "An extra night at the Ritz is £180" adds one. "Four nights in Lisbon, half board (two nights at the Ritz, two nights at the Avenida)" is eight.
- **Steps that are missed, with no flag.** "Fly Porto - Rome" is no journey, "Stay at the Ritz" is no stay, and "Fly to Tokyo, arriving 09:05 JST +1" takes no night.
- **Brackets.** If "[net 90" isn't closed, "commission 12%" on the next line reaches the customer, in a plan that says it's a draft. If a stray ] comes later, the stays and journeys between them vanish, with no flag.
- **Files.** Ctrl-P replaces another customer's plan of the same name without asking. If the file was changed elsewhere and the terminal is then closed, what was typed since is lost.
