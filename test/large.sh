#!/bin/sh
# Prints trips of 10,000 paragraphs, and one that lasts until the calendar ends.
set -e

echo "Leave Madrid on 3 May 2027." > many.txt
yes "Fly to Porto. Three nights in Porto. Overnight train to Madrid." | head -n 10000 >> many.txt
"$PROGRAM" many.txt --print bookings > bookings.txt
grep -q "40,000 nights: 30000 in stays, 10000 traveling" bookings.txt
"$PROGRAM" many.txt --print plan > plan.txt
test "$(grep -c '^  Night' plan.txt)" = 40000

echo "Leave Madrid on 3 May 2027. Fly to Porto on 31 December 9999." > long.txt
test "$("$PROGRAM" long.txt --print plan | grep -c 'Nowhere to sleep')" = 2911955

echo "Leave Madrid on 3 May 2027." > far.txt
yes "Board the flight in Madrid to Tokyo. Land the next day. 3 nights Tokyo B&B. To Madrid by air." | head -n 10000 >> far.txt
"$PROGRAM" far.txt --print bookings > bookings.txt
grep -q "40,000 nights: 30000 in stays, 10000 traveling" bookings.txt
test "$(grep -c '^Line' bookings.txt)" = 0

echo "Leave Madrid on 3 May 2027." > later.txt
yes "Fly to Tokyo, landing 06:10+2. One more night with Ann. Fly home, arriving the day after." | head -n 10000 >> later.txt
"$PROGRAM" later.txt --print bookings > bookings.txt
grep -q "40,000 nights: 10000 in stays, 30000 traveling" bookings.txt
test "$(grep -c '^Line' bookings.txt)" = 0

yes "2027-05-03," | head -n 500 | tr '\n' ' ' > run.txt
"$PROGRAM" run.txt --print plan > plan.txt
grep -q "Day 1: Mon 3 May 2027" plan.txt

# A note of 10,000 lines, and then 10,000 paragraphs with an unclosed note each.
{
  echo "Leave Madrid on 3 May 2027. Fly to Porto. Two [markup"
  yes "# markup: two nights free." | head -n 10000
  echo "markup] nights."
  yes "Fly to Tokyo 13:20-09:05+1. Three nights (one night at the Only You). An extra night costs £9. Fly Tokyo-Rome. [markup" | head -n 10000
} > notes.txt
"$PROGRAM" notes.txt --print bookings > bookings.txt
grep -q "40,002 nights: 30002 in stays, 10000 traveling" bookings.txt
test "$(grep -c '^Line' bookings.txt)" = 40000
test "$(grep -c '^Line 20002:' bookings.txt)" = 4
"$PROGRAM" notes.txt --print plan > plan.txt
test "$(cat plan.txt bookings.txt | grep -c markup)" = 0

# 10,000 stays with three activities and a checked step each, and then one stay with 20,000.
echo "Leave Madrid on 3 May 2027." > days.txt
yes "Fly to Porto. On your first night, fado. Three nights in Porto. The next day, golf. Tea on the last morning. On your last day, overnight train to Madrid." | head -n 10000 >> days.txt
"$PROGRAM" days.txt --print bookings > bookings.txt
grep -q "40,000 nights: 30000 in stays, 10000 traveling" bookings.txt
test "$(grep -c -e 'fado.$' -e 'golf.$' -e 'morning.$' bookings.txt)" = 30000
test "$(grep -c '^Line' bookings.txt)" = 0

{
  echo "Leave Madrid on 3 May 2027. Fly to Porto. 20000 nights in Porto."
  yes "The next day, golf." | head -n 20000 | tr '\n' ' '
} > golf.txt
test "$("$PROGRAM" golf.txt --print plan | grep -c '^  The next day, golf.$')" = 20000

# 10,000 paragraphs whose false alarms are dismissed, between 10,000 whose aren't.
{
  echo "Leave Madrid on 3 May 2027. Fly to Porto. Three nights in Porto."
  yes "Ref 12-34-56. Hire a car for five days. Port in Gaia on 4 May. [ok]
Ref 12-34-56. [ok by phone]" | head -n 20000
} > marks.txt
"$PROGRAM" marks.txt --print bookings > bookings.txt
test "$(grep -c 'pinned$' bookings.txt)" = 10000
test "$(grep -c '^Line' bookings.txt)" = 10000
"$PROGRAM" marks.txt --print plan > plan.txt
grep -q "a draft, with 10,000 problems" plan.txt
test "$(cat plan.txt bookings.txt | grep -c -F '[ok')" = 0

# 10,000 paragraphs each with a gap, a lost count, a loose date, a night that's described again and
# a price after the way home, and then one sentence with 5,000 counts.
{
  echo "Leave Madrid on 3 May 2027."
  yes "[net] # Two weeks
Fly to Porto, Portugal on 3 May. Two nights, hotel TBC. A night at the Ritz and three at the Avenida. Sleeper home. A sleeper is booked. Total: 4 nights." | head -n 20000
  printf 'Fly to Porto. Two nights'
  yes " and three at the Avenida" | head -n 5000 | tr -d '\n'
} > doubts.txt
"$PROGRAM" doubts.txt --print bookings > bookings.txt
grep -q "40,002 nights: 10002 in stays, 10000 traveling, 20000$" bookings.txt
test "$(grep -c "doesn't pin the journey" bookings.txt)" = 10000
test "$(grep -c "after the journey" bookings.txt)" = 10000
test "$(grep -c '"three" isn' bookings.txt)" = 15000
"$PROGRAM" doubts.txt --print plan > plan.txt
test "$(grep -c '^  Two weeks$' plan.txt)" = 10000
