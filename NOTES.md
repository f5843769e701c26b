# Notes

## Rules that always hold
1. No confirmed exhibition, with or without pins, and no promised loan takes an object over its allowance in any rolling period, whatever else is in that period and whatever changes later.
2. Each opening of a book keeps its own total.
3. An object is never in two places on one day, whether or not it's pinned.
4. A confirmed exhibition has one listed object in each of its cases on every day, and no other exhibition has that case.
5. A plan that's offered or confirmed has every pin exactly as I gave it. Its other stints keep the changeover rules, except that CANCEL may cut one short.
6. What I confirm is the plan that I was shown. It's reserved whole or not at all, and survives a crash.
7. Light that has been received is never lost, by canceling or in any other way, except by ERASE of a past display or an ended loan. ERASE never touches light that's still to come, or an exhibition's.
8. The desk's date never goes back, and never jumps by more than 7 days unless I vouch for it.
9. Unless it takes over a minute, and so gets `ERR full`, PLAN keeps two promises:
   - Without pins, if every case can have an object of its own for the whole run, with page turns obeying the changeover rules, PLAN fills them all, whatever books and loans are among them. But with or without rules, it may miss the page turns for any book, worn or not, with almost no light to spare. That has no percentage, since light that's too little to carry an opening to its next changeover day isn't spare.
   - If a case lists up to five objects, none a book or listed for another case, PLAN fills it whenever that's possible with at most one unpinned stint for each object, each including an open day.
10. RELIGHT changes only one stint's level, from the given day on, and changes nothing if it's refused. Every case shows the same item on every day as before.
11. CALENDAR, DIARY and LIGHT agree on each day's level.
12. No change gets `ERR down` merely for its size. One that's too large to save gets `ERR full`, saying why.

## Other rules

### The date
- Today is the desk's date, and counts as past. SHOWN may include it, and loans, exhibitions and new opening hours start tomorrow at the earliest.
- The desk saves each new date when it starts, before any command, and within a minute while it runs. If it can't, reports go by the date that's saved, and it keeps trying. So it doesn't see the days on which it's stopped, its clock is over 7 days ahead or its disk can't be written.
- While the clock is more than 7 days ahead, a change or a PLAN is refused for that before anything else is looked at, once its words have been read.
- TODAY takes only the clock's date, and not if that's before the desk's. A date that's malformed or outside the calendar gets `ERR bad`.
- While the clock is behind the desk's date, CANCEL, RECALL, setting HOURS and a RELIGHT that changes a level are refused, since any booked day may have passed. The first three give any other refusal first.
- A folder from an earlier version starts from the date of its latest saved command, so it may need TODAY. One from the first version has no date, and takes the clock's.

### Light and bookings
- A period runs from any day to the day before its anniversary. One that starts on 29 February ends on 28 February.
- Light is counted exactly, in lux-minutes, and is printed rounded up to whole lux-hours. What's spare is rounded down. An object may use the whole of its allowance.
- The opening hours are the same for every case, and a case is dark outside them. A day with no hours set can't be planned.
- HOURS, REVISE, LOAN and RELIGHT are refused, as SHOWN is, if they would put light that's still to come over an allowance. So is a REVISE or a LOAN that leaves a booking to come brighter than its object can bear.
- A late SHOWN is recorded even if it shows that a finished exhibition went over, so rule 1 is about the light that's still to come. If it's refused for light to come, the refusal says that it isn't on record. It names the earliest booking that gives its item any light after today in its period, with that booking's first day, even if that's past.
- ERASE gets `ERR missing` for an exhibition's stint, or a loan with a day after today. So a loan that's running has to be recalled first.
- Changing a case's lamp levels or an object's dimmest level doesn't affect confirmed exhibitions.
- A changeover is done before opening, so an object may be in one place one day and in another the next.

### Proposals and plans
- Every object in a case's list is acceptable, and the list's order only breaks ties.
- A proposal, a pin or a plan reserves nothing, and a plan with gaps can't be confirmed. CONFIRM takes only the latest plan of a proposal that hasn't been edited since, and checks it again. Repeating it prints the calendar, with any RELIGHT since.
- Setting rules, PIN and UNPIN are edits of a proposal, even if the rules are the same as before.
- A canceled exhibition becomes a proposal again if it hasn't opened, and PLAN then knows nothing of RELIGHT's levels. Otherwise it closes today and stays on record. Its rules and pins remain, but one that closes loses its pins' days after today.

### Changeover rules and pins
- A stint that PLAN chooses, page turns included, begins on an allowed day, the opening day or the day after a pin in its case. It lasts at least `shortest` days, open or closed, unless it fills a whole stretch between pins or the run's ends. Before EMPTY days, it may end on any day.
- `shortest` is from 1 to 3653. Only the days that CHANGEOVERS names are allowed, so `-date` alone allows none. All seven weekdays are shown as `any`.
- PIN gives the first of these that applies: `missing` for an item that its case doesn't list, `bad` for a book without an opening, `date` for a day outside the run, `light` for a level that doesn't suit the lamps or the object, `clash` for a day that another of the exhibition's pins has for that case or object, and `full`.
- PIN doesn't look at allowances, loans or other exhibitions. PLAN does, and gets `ERR clash` or `ERR light` if a pin can't be kept, or its level no longer suits.
- UNLIST removes its case's pins. LIST can't drop a pinned object or opening, and MOVE can't leave a pinned day outside the run. MOVE shifts neither pins nor the rules' dates.

### RELIGHT
- From a stint's first day, the whole stint takes the level. From a later one, it becomes two stints of the same item. Stints are never joined.
- RELIGHT gives the first of these that applies: `missing` unless the exhibition is confirmed and uses the case, `date` for a day outside the run, `light` for a level that doesn't suit the lamps or the object, `date` for a day up to today or a clock that's behind, `clash` if the stint is pinned or either part would break the changeover rules, and `light` for the allowance. If the stint already has the level, only the first three apply, and nothing changes.

### Lines
- Names are 1 to 64 letters, digits, dots, dashes or underscores. Names and commands may be typed in either case.
- The connection is closed after a line that doesn't start with a command or is over 8,192 bytes, and after 30 minutes of silence. An exhibition's rules have to fit on one line, which is about 700 dates.
