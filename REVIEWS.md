# Reviews

## 2027-01-09, of 4ff3daf
There are two bugs, and both break rule 9 in NOTES.md: PLAN says `ERR gaps` when it has promised a plan. I saw no overexposure, double booking or panic. Each input below starts from a new desk, before 2030.

### Bug 1: a book with a loan next year makes PLAN leave another case empty

    HOURS 2030-01-01 2030-12-31 0,10,10,10,10,10,10
    PROPOSE e 2030-03-04 2030-04-28
    CASE lectern 50
    BOOK psalter 20000 1 50 2
    LOAN psalter/2 2031-03-04 2031-04-12 50 10 tate
    LIST e lectern psalter
    CASE c1 50                  and so on, up to c21
    OBJECT o1 50000 1 50        and so on, up to o21
    LIST e c1 o2 o1             and so on, up to LIST e c20 o21 o20
    LIST e c21 o21
    PLAN e

- **Right answer:** a plan with no gaps. c1 shows o1, c2 shows o2 and so on, and the lectern shows psalter/2 until 04-12 and then psalter/1. Every case has an object of its own, so rule 9 promises this, and so does "What PLAN is sure to find" in README.md. The accepted limit doesn't apply: there are no changeover rules, and psalter/1 has 13,000 of its 20,000 lux-hours to spare.
- **What it did:** c20 is EMPTY for the whole run, with `ERR gaps: found nothing for 56 days, so list more objects or change the dates`.
- PLAN fills the lectern without the row, and the row without the lectern. It fills both if the row has 20 cases, or after the stricter `CHANGEOVERS e 2 any`.

### Bug 2: with no changeover rules, PLAN misses the page turns for an unused book

    HOURS 2030-01-01 2030-12-31 0,0,6,6,6,8,8
    CASE lectern 50
    BOOK psalter 1550 1 50 2
    PROPOSE e 2030-03-06 2030-03-16
    LIST e lectern psalter
    PLAN e

- **Right answer:** a plan with no gaps, such as psalter/1 from 03-06, /2 from 03-09, /1 from 03-11 and /2 from 03-15, which gives each opening 1,500 lux-hours. After the stricter `CHANGEOVERS e 2 any`, PLAN offers just that, and CONFIRM takes it. Rule 9 and the ticket excuse a miss only under changeover rules, and only for an unevenly worn book.
- **What it did:** 03-16 is EMPTY, with `ERR gaps: found nothing for 1 day`.
- It needs tight light. The most that I saw to spare was 10%, for `BOOK psalter 1250 1 50 6` from 2030-03-07 to 2030-04-03, at the same hours. README.md promises less than rule 9 here ("if PLAN can make it last"), so the owner might widen the limit instead.

### Known gaps, for the owner to decide
README.md or NOTES.md names each of these, and I tried them.
1. **A refused SHOWN leaves real light uncounted.** An iris allowed 12,000 lux-hours in 5 years has 9,000 confirmed. A late SHOWN of 10,000 in the same period gets `ERR light`. LIGHT then shows 0 received and 3,000 spare, and a LOAN of 3,000 is accepted, so the iris would get 22,000. Should the desk record the display, and flag the bookings?
2. **RELIGHT can refuse to dim a case.** Under `CHANGEOVERS e 14 mon`, a three-week stint gets `ERR clash` on both of its later Mondays, so it can't be dimmed once it has begun. A pinned stint can't be dimmed at all. That leaves CANCEL, which the ticket wanted to avoid. These are the open questions in NOTES.md.
3. **A wrong clock can lose light, or hold up changes.** I stopped the desk on the eve of an opening, and restarted it with the clock still on that day. CANCEL then freed the whole run, however much of it might really have passed. A clock that was one day ahead was believed, and once it was put right, CANCEL and RELIGHT were refused.
4. **A search that takes a minute gets `ERR full`,** which rule 9 doesn't allow for. I didn't reach that. My slowest PLAN took 35 seconds, where README.md gives about 15 for the slowest such: ten years, `CHANGEOVERS e 1200 any`, and a case that lists nine 1,000-opening books, lent for the ten years after, and an object that the other case prefers.
5. **The store is taken at its word.** After a kill, I cut its journal in half. The desk started without the later commands, and said so only in its log. For other damage, it refused to start or lost nothing.

### What else I tried, and found right
- Over 60,000 random one-case problems with rules, pins and loans, against a brute-force search for rule 13. Each plan was confirmed and relit, with some kills, and the refusals, CALENDAR, DIARY and LIGHT were compared with a separate model.
- 30,000 exhibitions of up to 8 cases that can each have their own object, and about 40,000 arbitrary ones, in which every offer could be confirmed. Books under changeover rules, with a known answer, were all filled.
- 29 February, the calendar's ends, odd numbers and bytes, a line that's cut short or at the limit, time zones, and RELIGHT and CANCEL in an open exhibition. I moved the clock only by TZ, so by two days at most.
- RELIGHT, LOAN and REVISE racing for the same light, and a data folder that's linked, or replaced while in use.
- Ten years of 100 cases with the longest names, and HOURS across 3,000 confirmed exhibitions. No command there took over 3 seconds.

## 2027-01-09, a second look, of d293e9b
The code is the same, so the bugs and gaps above still stand. There are two more bugs, and both are rare. I saw no lost data, overexposure on record, double booking or panic. Each input starts from a new desk, before 2030.

### Bug 3: a large exhibition can't be confirmed or canceled if its objects have long histories

    HOURS 2030-01-01 2039-12-31 7
    PROPOSE e 2030-01-01 2039-12-31
    CASE c1 50                                    and so on, up to c100
    OBJECT o1-1 12950 10 50                       and so on, 100 for each case, up to o100-100
    LIST e c1 o1-1 o1-2 ... o1-100                and so on, for each case
    SHOWN o1-1 2009-01-01 2018-12-31 50 7 hall    and so on, for each object
    PLAN e
    CONFIRM e 1

- **Right answer:** the calendar. It's all within README.md's limits, PLAN has just offered this plan, and the disk has plenty of room.
- **What it did:** `ERR down: the change wasn't saved`, every time, and after a restart too. Only the log says why: "a change can write at most 67108864 bytes". With eight years of history for each object, CONFIRM works, and with nine it doesn't.
- **It's worse if the SHOWNs come after the CONFIRM.** They're all accepted, but `CANCEL e` then gets that `ERR down`, after a restart too, so the light and the 100 cases stay reserved. So does `HOURS 2030-01-01 2039-12-31 6`, though HOURS works for one year.

### Bug 4: under changeover rules, PLAN misses the page turns for an unused book

    HOURS 2030-01-01 2039-12-31 7
    CASE lectern 50
    BOOK psalter 100000 3 50 4
    PROPOSE e 2030-06-18 2038-12-15
    LIST e lectern psalter
    CHANGEOVERS e 90 fri
    PLAN e

- **Right answer:** a plan with no gaps, such as the four openings in turn, with a page turn on 2031-03-21 and every 39 weeks after it. After the stricter `REVISE psalter 97650 3 50`, PLAN offers just that, and CONFIRM takes it with the allowance put back. Rule 9 and the ticket excuse a miss only for an unevenly worn book, and this one has never been shown.
- **What it did:** 2038-12-01 to 2038-12-15 is EMPTY, with `ERR gaps: found nothing for 15 days`.
- I found three such misses in over 150,000 problems. Each was a run of over eight years, with 2% to 5% more light than a known answer needs. As with bug 2, the owner might widen the limit instead, to any book with almost no light to spare.

### Another known gap, for the owner to decide
6. **A loan's or an exhibition's past light can't be corrected.** This follows from NOTES.md and README.md, and I tried it. An iris allowed 1,000 lux-hours is lent for 7 hours at 50 lux, and the borrower then reports 100 lux. SHOWN gets `ERR clash`, ERASE `ERR missing` and RECALL `ERR date`. LIGHT shows 350 received and 650 spare, and a LOAN of 650 is accepted, so the iris would get 1,350. Likewise, neither HOURS nor SHOWN can record an evening on which the museum stayed open late. Should the desk take corrections that add light?

### What else I tried, and found right
- Folders from five earlier versions, including the first, after a kill and after a clean stop. The reports were the same, and their exhibitions could be confirmed, relit and canceled.
- A clock that's 24 days ahead, then behind, then over a year ahead, around an open exhibition. That was on the simulated clock.
- Books with a known answer, for runs of up to ten years, with weekly, monthly and irregular changeover days. Apart from bug 4, all were filled, including 30,000 with uneven loans before and after the run and at least 10% to spare.
- Rule 13 over runs of up to four years, mostly beside other cases that compete for objects. I confirmed 6,500 of those plans, and RELIGHT found no stint that could have been a level brighter.
- Eight PLANs of the largest exhibition at once, 900 idle clients, one that never reads, and a piped script whose sender has finished. Other clients were still answered at once.
- SIGTERM during the largest CONFIRM, and a real write failure in it, from which the desk recovered with nothing reserved.
- A book whose page was turned daily for ten years, entered as 3,650 SHOWNs, which took 7 seconds.
