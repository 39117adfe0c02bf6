# Reviews

## 2027-01-09, after zones left behind (28cc4af)
I found no wrong answer and no panic, and one slow case.

### What I tried
All of it went through a separate project that added the package with `stet add`.
- README.md's three examples print what it says, and `stet prove deps` passes there.
- 20,000 random decisions agree with a model that I wrote apart from the project's own, and stay the
  same when both lists are shuffled. They had up to 45 requests, many ties, the earliest and latest
  Moments, the largest Duration, odd and empty names, repeated zones, standing and zones left
  behind. About 1,500 had circles, each checked to be a shortest, and 5,400 had jams.
- `conflicts` and `unsettled` have the model's pairs, zones, cases and order on 2,000 such policies.
- Bad numbers left behind, out to both ends of Int, are refused by name, and ahead of gridlock.
- Floors of up to 160,000 robots in tangles, one-way streets and rows take under 4 s. Four requests
  take about 5 µs, even under a policy of 200,000 movements.

### Bug: a movement that goes back and forth makes a crowd's decision slow
This is minor, since it takes both a crowd and a long movement, and the answer has the right size.

- **Input.** One movement lists the zones a, b, a, b and so on, in the order of travel. The rule is
  `:first_come(0s)`, the tie-break is `:longest_wait`, and nothing is moving. A crowd waits for that
  movement, with random arrivals in the last minute.
- **Right.** About the time that it takes with just a, b. README.md says that time grows with the
  conflicting pairs times the zones that each pair shares, and each pair still shares two. It also
  says that time keeps in step with a call's arguments and answer, and neither grows by much.
- **Seen.** The time is multiplied by the number of times that a, b is listed:

| Waiting | Once | 100 times | 1,000 times | 5,000 times |
|-|-|-|-|-|
| 1,000 | 0.09 s | 1.2 s | 11 s | 40 s |
| 2,000 | 0.5 s | | | 209 s |

### For the owner to decide
Each of these follows the tickets or the notes, but could hurt a user. A movement is named by its
zones, and the tie-break is the longest wait.

1. **Freeing zones can starve someone who used to get a turn.** There are no rules. One cart is
   always waiting for ab and one for ac, each takes a second a zone, and Bo arrives at 1 s for bc.
   With `left_behind` always 0, Bo goes at 4 s. With true numbers, the carts overlap so that b and c
   are never both free, and Bo still waits after 300 s. With `:overdue(5s)` first, Bo goes at 7 s.
   README.md warns of such streams under Rules, but not that `left_behind` can start one.
2. **A crowd that stands in one zone is only cheap in gridlock.** 8,000 stand in "depot", and their
   movement starts there. Alone, they get the gridlock error in 5 ms. Add one parked robot, and the
   decision has to list 64 million waits, which takes 8 s and 4 GB. README.md's 100,000 in one cell
   would need about 600 GB. Should a jam's members have to name each other?
3. **A standstill with someone moving in it isn't reported.** Ada is moving on ab and stands in a,
   and Bo waits for ba and stands in b. Neither can pass, but `jams` and `stuck` are empty. Likewise,
   with `:overdue(1s)`, a robot parked in a holds Bo (ab, 9s) for good, and so Cy (b, 5s), who yields
   to Bo. Nobody goes, and nothing tells this from an ordinary wait.
4. **A zone that's left behind stays held while it's in `stands_in`** (NOTES.md's first question).
   Ada is moving on abc, has left 1 behind and still lists a, and Bo (a) waits for her. That's the
   safe answer, but a caller who only updates `left_behind` on a released request gains nothing for
   that zone. The second question is as NOTES.md says too: on aba, a is free only at 3.
5. **An arrival dated an hour ahead has no right of way by `:overdue`** until that hour has passed,
   and nobody is told. The owner has accepted this before.
