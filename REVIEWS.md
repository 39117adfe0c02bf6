# Reviews
Both slow cases below have since been mended, and README.md now warns of points 1, 6 and 7. The
owner has settled point 4 as built.

## 2027-01-09, after zones left behind (28cc4af)
I found no wrong answer and no panic, and one slow case.

### What I tried
All of it went through a separate project that added the package with `stet add`.
- README.md's three examples print what it says, and `stet prove deps` passes there.
- 20,000 random decisions agree with a model that I wrote apart from the project's own, and stay the
  same when both lists are shuffled. They had up to 45 requests, many ties, the earliest and latest
  Moments, the largest Duration, odd and empty names, repeated zones, standing and zones left
  behind. About 1,500 had circles, each checked to be a shortest, and 5,400 had jams.
- `conflicts` and `unsettled` have the model's pairs, zones, cases and order on 2,000 such policies.
- Bad numbers left behind, out to both ends of Int, are refused by name, and ahead of gridlock.
- Floors of up to 160,000 robots in tangles, one-way streets and rows take under 4 s. Four requests
  take about 5 µs, even under a policy of 200,000 movements.

### Bug: a movement that goes back and forth makes a crowd's decision slow
This is minor, since it takes both a crowd and a long movement, and the answer has the right size.

- **Input.** One movement lists the zones a, b, a, b and so on, in the order of travel. The rule is
  `:first_come(0s)`, the tie-break is `:longest_wait`, and nothing is moving. A crowd waits for that
  movement, with random arrivals in the last minute.
- **Right.** About the time that it takes with just a, b. README.md says that time grows with the
  conflicting pairs times the zones that each pair shares, and each pair still shares two. It also
  says that time keeps in step with a call's arguments and answer, and neither grows by much.
- **Seen.** The time is multiplied by the number of times that a, b is listed:

| Waiting | Once | 100 times | 1,000 times | 5,000 times |
|-|-|-|-|-|
| 1,000 | 0.09 s | 1.2 s | 11 s | 40 s |
| 2,000 | 0.5 s | | | 209 s |

### For the owner to decide
Each of these follows the tickets or the notes, but could hurt a user. A movement is named by its
zones, and the tie-break is the longest wait.

1. **Freeing zones can starve someone who used to get a turn.** There are no rules. One cart is
   always waiting for ab and one for ac, each takes a second a zone, and Bo arrives at 1 s for bc.
   With `left_behind` always 0, Bo goes at 4 s. With true numbers, the carts overlap so that b and c
   are never both free, and Bo still waits after 300 s. With `:overdue(5s)` first, Bo goes at 7 s.
   README.md warns of such streams under Rules, but not that `left_behind` can start one.
2. **A crowd that stands in one zone is only cheap in gridlock.** 8,000 stand in "depot", and their
   movement starts there. Alone, they get the gridlock error in 5 ms. Add one parked robot, and the
   decision has to list 64 million waits, which takes 8 s and 4 GB. README.md's 100,000 in one cell
   would need about 600 GB. Should a jam's members have to name each other?
3. **A standstill with someone moving in it isn't reported.** Ada is moving on ab and stands in a,
   and Bo waits for ba and stands in b. Neither can pass, but `jams` and `stuck` are empty. Likewise,
   with `:overdue(1s)`, a robot parked in a holds Bo (ab, 9s) for good, and so Cy (b, 5s), who yields
   to Bo. Nobody goes, and nothing tells this from an ordinary wait.
4. **A zone that's left behind stays held while it's in `stands_in`** (NOTES.md's first question).
   Ada is moving on abc, has left 1 behind and still lists a, and Bo (a) waits for her. That's the
   safe answer, but a caller who only updates `left_behind` on a released request gains nothing for
   that zone. The second question is as NOTES.md says too: on aba, a is free only at 3.
5. **An arrival dated an hour ahead has no right of way by `:overdue`** until that hour has passed,
   and nobody is told. The owner has accepted this before.

## 2027-01-09, a second look at the same code (7ebe621)
I found no wrong answer and no panic, and one more slow case. The one above is still open.

### What I tried
I used a separate project too, and looked where the review above didn't.
- On 10,300 random floors of up to 1,500 requests, I changed one thing and compared the answers: two
  floors decided as one, all times moved by 16,000 years, unused movements added, the rules listed
  twice, and each moving request parked on its remaining zones. Nothing changed that shouldn't.
  Each wait's rule agrees with `ruling`, and `held` is in the order that its comment gives.
- Built as JavaScript and as Wasm, the caller gets the same answers on those floors as natively.
- Asking again at once released nobody more there, or on 600 grids, so README.md's "rarely" holds.
- 32 tasks that share a policy get the same answer. An empty policy works, the demo's output is
  right, and `stet release` passes on a fresh clone.
- Large inputs that aren't grids: jobs on scattered machines, long rankings, a table of rules for
  each crossing, and 10,000 moving along one route of 1,000 zones (0.2 s).

### Bug: circles among jobs on scattered machines take time by the square of the jobs
This is minor, since it takes tens of thousands of jobs to be felt.

- **Input.** There are n jobs and n machines. Each job waits for a movement of its own, whose zones
  are three machines drawn at random. It has one of three classes at random, and a random arrival in
  the last minute. Three `:yields` rules have each class yield to the next, round in a circle, and
  then comes `:first_come(0s)`. The tie-break is `:longest_wait`, and nobody moves or stands.
- **Right.** A few seconds at most. README.md says that time grows with the conflicting pairs, and
  keeps in step with a call's arguments and answer. Each job has about nine rivals, and a reported
  circle has six or seven members, so both grow about as n does. README.md's two exceptions don't
  fit: no zone has a crowd, and no job is in more than 70 of the reported circles. So this isn't the
  case of thousands of circles through one request, which the owner has accepted.
- **Seen.** Twice the jobs take four times as long or more. Ordinary rules show it too. The last
  column has `:first_come(30s)`, `:by_class` of all three and `:first_come(0s)`, with four machines
  for each job out of n / 2. There `:first_come(0s)` alone takes 2.8 s for 200,000.

| Jobs | `:first_come(0s)` alone | Classes in a circle | A margin, then class |
|-|-|-|-|
| 25,000 | 0.05 s | 0.8 s | 0.3 s |
| 50,000 | 0.15 s | 3.3 s | 1 s |
| 100,000 | 0.4 s | 22 s | 7.6 s |
| 200,000 | 1.1 s | 99 s | 25 s |

### For the owner to decide
These go on from the five above, and likewise follow the tickets or README.md.

6. **A circle can set aside the first rule to keep a later one.** Rule 0 has pickers yield to medics,
   and rule 1 ranks the approaches of ab, ac and ad in that order. With just the picker Ada (ab, 9s)
   and a medic (ad, 2s), the medic goes. Add the forklift Bo (ac, 1s), and Ada goes ahead of the
   medic, having won the circle. It's reported, but no call warns beforehand that rules can go
   round. A tie-break that ranks medics first cures this one. Should earlier rules be the last to go?
7. **Changing the policy while someone is moving can release another into their zone.** Ada was
   released on "out", which had the zone a. A new policy gives "out" the zone b. Pass her to it as
   moving, and Bo is released into a, with no error. A package with no state can't tell, but
   README.md doesn't say to keep a movement's zones, and their order, until nobody is on it.
8. **Rerouting a jam's last member needn't clear it.** Ada (ab, in a, 9s), Bo (bac, in b, 5s) and Cy
   (cb, in c, 1s) are one jam. Send Cy away, and Ada and Bo are still one. README.md's "A jam lasts
   until you reroute one of its members" can be read as saying that one is enough.
9. **Rules for each crossing cost time by the square of the floor,** as README.md's formula implies.
   With four robots at each of 10,000 separate crossings, a decision takes 0.06 s if they share four
   rules, and 29 s if each has four of its own (1.7 s for 2,500). Likewise `unsettled` takes 15 s to
   find no gap among 3,000 movements that share a lift and are ranked by one `:by_approach`.
10. **An importer can't print a wait, a circle or a jam.** `"{held.waits_for}"` doesn't compile
    outside the package, so each caller that logs why someone waits has to word the five reasons.
