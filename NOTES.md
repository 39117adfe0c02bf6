# Notes

## Open questions
None.

## Rules that must always hold
1. Two movements that share a zone are never released together, and nobody is released into a zone
   that a moving request still holds. It holds those that its movement lists after the ones that it
   has left behind, even one that it has been through before.
2. A movement that's under way is never revoked.
3. If nothing is moving and someone who is waiting isn't stuck, at least one is released. If nothing
   is moving, someone is waiting and all who wait are stuck, the decision fails with gridlock.
4. Circular yielding is always broken, by the clearing order, and reported. Where nobody is in
   anyone's way, that's the order of the declared tie-break.
5. Nobody goes ahead of someone they must yield to, except to break a circle that's really there.
   There's no yielding to or by the stuck, or between two of whom one is in the other's way.
6. In a decision, everyone who is waiting is either released or told whom they're waiting for.
7. Any two conflicting requests that differ in movement or in class are always settled by a rule,
   unless `unsettled` lists their case.
8. Each listed case is really open when both have just arrived, and its `depends_on_timing` is true
   just when some arrivals and some time would have a rule settle it.
9. A list of waits leaves out nobody who still holds, or stands in, one of the held request's zones.
   Nobody waits for a moving request on any other account.
10. No call panics or runs forever.
11. Nobody is released into a zone where someone else stands, even one that they have left behind.
12. The jams and the stuck are reported exactly, and waits never go round in a circle except among
    one jam's members.
13. How many zones a moving request has left behind never changes the circles, the jams or who is
    stuck.
14. A reported circle is a shortest one that its winner wins.
15. How often a movement lists a zone never multiplies the time spent on each pair of rivals.

## Other rules that a user would notice
- An arrival later than `now` is accepted, so that one fast clock can't stop everyone. It has waited
  no time, and is later than the arrivals before it. So one that's dated far ahead can starve, even
  with `:overdue` first, and nobody is told.
- Waiting time is the time from arrival until now.
- A release doesn't take effect within the same decision. Circles are found among all who wait.
- Any of a winner's equally short circles may be reported, but the order of the requests never
  changes which.
- Nobody goes while someone they yield to is itself held up, unless they won a circle against them.
- If no rule settles a conflicting pair, neither has right of way, so neither waits for the other
  while that one is held. If both could go, the tie-break picks one.
- A pair that only arrival or waiting time separates isn't settled, since two can arrive together.
- A movement with no zones conflicts with nothing.
- Requests on one approach aren't a queue. If one can't pass another, submit only the one in front.
- Two who are already moving in the same zone are accepted, and each holds it until it has left it.
- An id stands for one request, so it can't be both moving and waiting.
- Among the held who aren't stuck, only those who wait for each other, directly or not, have a
  promised order.
- Names are compared exactly, and ids are ordered as text, so "r10" is lower than "r2".
- In a Group, a list that's left out admits everyone, and an empty list admits nobody.
- A circle is broken and reported even if its members are held up anyway, and again in each call
  for as long as it lasts.
- In the clearing order, those in one request's way are taken in tie-break order. Being in the way
  of someone who is stuck or moving brings nobody forward.
- `ruling` accepts a request that stands in a zone that no movement has, since it ignores standing.
- A zone that a movement lists twice counts twice toward the number left behind.
- A bad request is reported ahead of gridlock.
