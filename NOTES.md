# Notes

## Rules that always hold
1. No confirmed exhibition, with or without pins, and no promised loan takes an object over its allowance in any rolling period, whatever else is in that period and whatever changes later.
2. Each opening of a book keeps its own total.
3. An object is never in two places on one day, whether or not it's pinned.
4. A confirmed exhibition has one listed object in each of its cases on every day, and no other exhibition has that case.
5. A plan that's offered or confirmed has every pin exactly as I gave it. Its other stints keep the changeover rules, except that CANCEL may cut one short.
6. What I confirm is the plan that I was shown. It's reserved whole or not at all, and survives a crash.
7. Light that has been received is never lost, by canceling or in any other way, except by ERASE of a past display or an ended loan. ERASE never touches light that's still to come, or an exhibition's.
8. The desk's date never goes back, and never jumps by more than 7 days unless I vouch for it.
9. Unless it takes over a minute, and so gets `ERR full`, PLAN keeps two promises:
   - Without pins, if every case can have an object of its own for the whole run, with page turns obeying the changeover rules, PLAN fills them all, whatever books and loans are among them. But with or without rules, it may miss the page turns for any book, worn or not, with almost no light to spare. That has no percentage, since light that's too little to carry an opening to its next changeover day isn't spare.
   - If a case lists up to five objects, none a book or listed for another case, PLAN fills it whenever that's possible with at most one unpinned stint for each object, each including an open day.
10. RELIGHT changes only one stint's level, from the given day on, and changes nothing if it's refused. Every case shows the same item on every day as before.
11. CALENDAR, DIARY and LIGHT agree on each day's level.
12. No change gets `ERR down` merely for its size. One that's too large to save gets `ERR full`, saying why.

## Other rules
- Today is the desk's date, and counts as past. SHOWN may include it, and loans, exhibitions and new opening hours start tomorrow at the earliest.
- If a new date can't be saved, reports go by the one that is, and the desk tries again each minute and before each command.
- While the clock is more than 7 days ahead, a change or a PLAN is refused for that before anything else is looked at, once its words have been read. TODAY's date is read like any other, so one that's malformed or outside the calendar gets `ERR bad`.
- While the machine's clock is behind the desk's date, CANCEL, RECALL, setting HOURS and a RELIGHT that changes a level are refused, since any booked day may have passed.
- A period runs from any day to the day before its anniversary. One that starts on 29 February ends on 28 February.
- Light is counted exactly, in lux-minutes, and is printed rounded up to whole lux-hours. An object may use the whole of its allowance.
- The opening hours are the same for every case, and a case is dark outside them. A day with no hours set can't be planned.
- Confirmed exhibitions follow a change of opening hours, and a loan keeps the hours that it was promised with.
- HOURS, REVISE, SHOWN, LOAN and RELIGHT are refused if they would put light that's still to come over an allowance. So is a REVISE or a LOAN that leaves a booking to come brighter than its object can bear.
- A late SHOWN is recorded even if it shows that a finished exhibition went over, so rule 1 is about the light that's still to come. While it's refused for light to come, LIGHT leaves it out and the booking stands. The refusal says so, and names the earliest booking that gives its item any light after today in its period, with that booking's first day, even if that's past.
- Every object in a case's list is acceptable, and the list's order only breaks ties.
- A proposal, a pin or a plan reserves nothing. CONFIRM takes only the latest plan of a proposal that hasn't been edited since, and checks it again. Repeating it only prints the calendar, with any RELIGHT since.
- Changing a case's lamp levels or an object's dimmest level doesn't affect confirmed exhibitions.
- A changeover is done before opening, so an object may be in one place one day and in another the next.
- A canceled exhibition becomes a proposal again if it hasn't opened, and otherwise closes today and stays on record. Its rules and pins remain, but one that closes loses its pins' days after today.
- A stint that PLAN chooses begins on an allowed day, the opening day or the day after a pin in its case. It lasts at least `shortest` days, open or closed, unless it fills a whole stretch between pins or the run's ends. Before EMPTY days, it may end on any day.
- Only the days that CHANGEOVERS names are allowed, so `-date` alone allows none. All seven weekdays are shown as `any`.
- Setting rules, PIN and UNPIN are edits of a proposal, even if the rules are the same as before.
- PIN gives the first of these that applies: `missing`, `bad` for a book without an opening, `date`, `light`, `clash`, `full`. It doesn't look at allowances, loans or other exhibitions. PLAN does, and also gets `ERR light` if a pin's level no longer suits the lamps or the object.
- UNLIST removes its case's pins. LIST can't drop a pinned object or opening, and MOVE can't leave a pinned day outside the run. MOVE shifts neither pins nor the rules' dates.
- RELIGHT keeps the changeover rules, and doesn't change a pin.
- RELIGHT gives the first of these that applies: `missing`, `date` for a day outside the run, `light` for the level, `date` for a day up to today or a clock that's behind, `clash` for a pin or the changeover rules, `light` for the allowance. If the stint already has the level, only the first three apply.
- RELIGHT's levels go with the plan, so after CANCEL makes an exhibition a proposal again, PLAN knows nothing of them.
- Names are 1 to 64 letters, digits, dots, dashes or underscores. Names and commands may be typed in either case.
- The connection is closed after a line that doesn't start with a command or is over 8,192 bytes, and after 30 minutes of silence.
