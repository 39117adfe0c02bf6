# Notes

## Open questions
None.

## Rules that must always hold
1. Nobody is released into a zone that someone else is released into, still holds or stands in. A
   moving request holds the zones that its movement lists after those that it has left behind, even
   one that it has been through before. A held request's waits name everyone who holds or stands in
   one of its zones, and name a moving request on no other account.
2. A decision never revokes a movement that's under way. It either releases each request that's
   waiting, or says whom that request is waiting for.
3. If nothing is moving and someone is waiting, at least one is released, unless all who wait are
   stuck. The decision then fails with gridlock.
4. Nobody goes ahead of someone they must yield to, except to break a circle that's really there.
   Every circle is broken by the clearing order, which is the declared tie-break's where nobody is
   in anyone's way. Each winner is reported, with a shortest circle that it wins. There's no
   yielding to or by the stuck, or between two of whom one is in the other's way.
5. The jams and the stuck are reported exactly, and waits never go round in a circle except among
   one jam's members.
6. Who is moving, and how many zones they've left behind, never changes the circles, the jams or who
   is stuck.
7. A rule settles any two conflicting requests that differ in movement or in class, unless
   `unsettled` lists their case. Each listed case is really open when both have just arrived, and
   its `depends_on_timing` is true just when some arrivals and some time would have a rule settle
   it.
8. No call panics or runs forever.
9. How often a movement lists a zone never multiplies the time spent on each pair of rivals.

## Other rules that a user would notice
- Waiting time is the time from arrival until `now`. An arrival later than `now` is accepted, so
  that one fast clock can't stop everyone. It has waited no time, and is later than the arrivals
  before it. So one that's dated far ahead can starve, even with `:overdue` first, and nobody is
  told.
- Names are compared exactly, and ids are ordered as text, so "r10" is lower than "r2".
- In a Group, a list that's left out admits everyone, and an empty list admits nobody.
- A movement with no zones conflicts with nothing.
- A zone that a movement lists twice counts twice toward the number left behind.
- An id stands for one request, so it can't be both moving and waiting.
- Two who are already moving in the same zone are accepted, and each holds it until it has left it.
- Requests on one approach aren't a queue. If one can't pass another, submit only the one in front.
- If no rule settles a conflicting pair, neither waits for the other while that one is held.
- Circles are found among all who wait. One is broken and reported even if its members are held up
  anyway, and again in each call for as long as it lasts.
- Any of a winner's equally short circles may be reported, but the order of the requests never
  changes which.
- In the clearing order, those in one request's way are taken in tie-break order. Being in the way
  of someone who is stuck or moving brings nobody forward.
- Among the held who aren't stuck, only those who wait for each other, directly or not, have a
  promised order.
- Of several faults in its requests, `decide` reports a repeated id first, then an unknown zone,
  then an unknown movement or class, and then a bad number of zones left behind. Within each of
  those, the waiting come before the moving, in the order given. For a bad number alone, the moving
  are in tie-break order.
- `ruling` accepts a request that stands in a zone that no movement has.
