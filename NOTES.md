# Notes

## Open questions
- **What if a past display comes to light late, and shows that a finished exhibition went over?** The desk records it, since hiding it would let the object be lit again. So rule 1 is about the light that's still to come. If the record would put any of that over, it's refused until the exhibition is canceled or the loan is recalled.
- **Is a case's list in order of preference?** The desk takes every listed object as acceptable, keeps changes of object few, and uses the order only to break ties.
- **Who may use the desk?** SPEC.md names no sign-in, so there's none, and the server listens only on this machine's loopback address.

## Rules that always hold
1. No confirmed exhibition or promised loan takes an object over its allowance in any rolling period, whatever else is in that period and whatever changes later.
2. Each opening of a book keeps its own total.
3. An object is never in two places on one day.
4. A confirmed exhibition has one object in each of its cases on every day, and no other exhibition has that case.
5. What I confirm is the plan that I was shown. It's reserved whole or not at all, and survives a crash.
6. Canceling never erases light that an object has already received.
