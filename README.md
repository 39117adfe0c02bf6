# yields

This Stet package decides who yields to whom, for warehouse robots at a crossing, simulated traffic,
or jobs that share equipment. You make a *policy* from movements, the zones that each occupies, and
ordered rules. Given who is moving and who is waiting, it says who may go now and whom each of the
others is waiting for. It never releases two who share a zone, and it breaks circular yielding.

## Making a policy and a decision
Add the package with `stet add PATH/TO/THIS/FOLDER local/yields`. This prints `Bo goes`, and then
`Ada waits for Bo`:

```stet
import local/yields { Group, Movement, Policy, Request }

fn main() {
  policy = Policy.new(
    movements: [
      Movement { name: "along", approach: "aisle", zones: ["crossing"] },
      Movement { name: "across", approach: "bay", zones: ["crossing", "door"] },
    ],
    rules: [
      :overdue(30s),
      :by_class(["forklift"]),
      :yields(Group { approaches: ["bay"] }, Group { approaches: ["aisle"] }),
    ],
    tie_break: [:longest_wait],
    classes: ["picker", "forklift"],
  )

  now = Clock.now()
  waiting = [
    Request { id: "Ada", movement: "across", class: "picker", arrived: now - 9s },
    Request { id: "Bo", movement: "along", class: "picker", arrived: now - 2s },
  ]

  decision = policy.decide(moving: [], waiting: waiting, now: now)
  for request in decision.go { Console.print("{request.id} goes") }
  for held in decision.held {
    for wait in held.waits_for { Console.print("{held.request.id} waits for {wait.id}") }
  }
}
```

The package keeps no state and reads no clock. Call `decide` again whenever someone arrives, leaves
a zone or finishes, or time passes, and pass those who were released as `moving` until they've left
their zones. Each wait has a `reason`, and `explain` in [demo/main.stet](demo/main.stet) shows how
to word one. That demo follows a crossing over several seconds.

| Call | What it does |
|-|-|
| `Policy.new(movements, rules, tie_break, classes)` | It makes a policy, and `classes` is optional. It fails if a rule or the tie-break uses an undefined name or a negative time, or if a name is defined or ranked twice. |
| `decide(moving, waiting, now)` | It returns `go`, `held`, `circles`, `jams` and `stuck`. It fails on a repeated id, an unknown zone, movement or class, or a bad number of [zones left behind](#zones-left-behind), and otherwise on [gridlock](#standing-and-jams). |
| `unsettled()` | It lists the [gaps](#gaps) in your rules. |
| `conflicts()` | It lists each pair of different movements that share a zone. Zones aren't declared, so look here for a misspelled one. |
| `ruling(first, second, now)` | It says which of two requests yields, and by which rule. |

## Rules
For two requests that share a zone, the first rule that tells one to yield, and not the other,
decides, unless it's set aside in a circle. Answers name a rule by its position, from 0.

| Rule | Who yields |
|-|-|
| `:yields(a, b)` | Anyone in group `a` yields to anyone in group `b`. A `Group` can ask for `classes`, `approaches`, `movements` and `waited_at_least`, and `Group {}` is everyone. |
| `:by_class(order)`, `:by_approach(order)` | Whoever is listed later yields. The unlisted come last, and are level. |
| `:first_come(margin)` | Whoever arrived later by more than the margin yields. |
| `:overdue(time)` | The later arrival yields, once the earlier has waited that long. |

You wait for everyone you yield to, even while they're held up themselves. Priority can starve the
lower side, and with no rule between them, so can a stream of others who each need just one of your
zones. **Put `:overdue` first if everyone has to get a turn,** though [standing](#standing-and-jams)
can still starve someone. Take `arrived` and `now` from one clock, since a request that's dated an
hour ahead is overdue an hour late.

## Ties and circles
The tie-break is a list of `:longest_wait`, `:by_class(order)` and `:by_approach(order)`. They're
tried in order, and then the lowest id wins. The *clearing order* is the tie-break's order, except
that whoever [stands in a request's way](#standing-and-jams) is brought ahead of it. It has two
jobs:

- If no rule settles a pair and both could go, the one who is first in that order goes.
- If yielding goes round in a circle, the member who is first in that order wins. It stops yielding
  to the next member, who waits for it instead, but it still waits for anyone else that it has to.
  `circles` gives each winner, a shortest circle that it wins, and everyone it passed.

**A circle can set aside any rule, even the first.** If pickers yield to medics, medics to forklifts
and forklifts to pickers, a picker who wins by the longest wait goes ahead of a medic. So put a
class that must win first in the tie-break too, as in `[:by_class(["medic"]), :longest_wait]`. Even
then, a picker who stands in one medic's way is brought ahead, and can win against a later medic.

A release doesn't take effect within the same decision. It can end a circle that someone else was
held for, so asking again at once can, rarely, release more.

## Standing and jams
Any request can list the zones that it takes up now in `stands_in`. They needn't be its own
movement's, but some movement has to have each. Only `decide` looks at standing.

- B is *in A's way* if B stands in a zone of A's movement. A then waits for B, as `:under_way` if B
  is moving, or as `:in_the_way` if B is waiting, even if B is released in that decision. No rule
  applies between the two, and A keeps its right of way over others. A circle can pass through
  someone in the way, but only a rule is ever set aside.
- A *jam* is a largest group of two or more who wait, each in every other's way, directly or through
  other members. They're *stuck*, and so is anyone who waits with someone stuck in their way. No
  rule applies to the stuck, who wait for just those who stand in or still hold their zones.
- If nothing is moving, someone is waiting and all who wait are stuck, `decide` fails with
  `:gridlock(jams)`. Otherwise the decision has the `jams` and the `stuck`. Ids are in tie-break
  order, jams are in the order of their first members, and the stuck come last in `held`.
- The clearing order leaves out the stuck. It takes the rest in tie-break order, but before each it
  takes, in the same manner, everyone not yet taken who is in its way.

**A jam lasts until you reroute its members, and one may not be enough.** The rest can still be a
jam, so ask again after each, until none is reported. Here two robots meet head on, and one turns
into a bay. It prints `Gridlock: Ada, Bo`, and then `Bo goes`:

```stet
import local/yields { Movement, Policy, Request }

fn main() {
  east = Movement { name: "east", zones: ["a", "b"] }
  west = Movement { name: "west", zones: ["b", "a"] }
  aside = Movement { name: "aside", zones: ["b", "bay"] }
  policy = Policy.new([east, west, aside], rules: [], tie_break: [:longest_wait])

  now = Clock.now()
  ada = Request { id: "Ada", movement: "east", arrived: now - 9s, stands_in: ["a"] }
  bo = Request { id: "Bo", movement: "west", arrived: now - 2s, stands_in: ["b"] }
  decision = policy.decide([], [ada, bo], now) catch :gridlock(jams) {
    for jam in jams { Console.print("Gridlock: {jam.members.join(", ")}") }
    policy.decide([], [ada, Request { ..bo, movement: "aside" }], now)
  }

  for request in decision.go { Console.print("{request.id} goes") }
}
```

**Pass a parked robot as moving,** on a movement with no zones, since it takes up floor too.
Gridlock is then never an error, so watch `jams`. Nobody who is moving is ever counted in a jam, so
a parked robot can hold everyone up with none reported.

**With standing, `:overdue` no longer promises everyone a turn.** No rule moves someone who is in
the way. The stuck have no right of way until you clear their jam, however long they've waited. Even
with no jam, a request waits for as long as others stay in its zones or keep turning up in them, and
so does everyone who yields to it.

## Zones left behind
A moving request holds all of its movement's zones, unless `left_behind` says how many it has left.
They're counted from the first, so **list each movement's zones in the order of travel.** Others may
be released into those zones at once. This prints `Bo waits`, and then `Bo goes`:

```stet
import local/yields { Movement, Policy, Request }

fn main() {
  north = Movement { name: "north", zones: ["se", "ne"] }
  east = Movement { name: "east", zones: ["sw", "se"] }
  policy = Policy.new([north, east], rules: [], tie_break: [:longest_wait])

  now = Clock.now()
  waiting = [Request { id: "Bo", movement: "east", arrived: now - 2s }]
  for left_behind in [0, 1] {
    moving = [Request { id: "Ada", movement: "north", arrived: now - 9s, left_behind }]
    decision = policy.decide(moving, waiting, now)
    Console.print(if decision.go.is_empty() { "Bo waits" } else { "Bo goes" })
  }
}
```

A zone stays held if the movement lists it again further on, or if it's still in `stands_in`. A
request that has left all of its zones still counts as moving, and its id is still taken. `decide`
fails with `:bad_left_behind(request, number)` if the number is negative, is more than the movement
lists, or isn't 0 for a request that's waiting. The other calls ignore the number, even a bad one.

**Reporting zones left behind can starve someone who used to get a turn, so put `:overdue` first.**
Others can now follow each other so closely that a request's zones are never all free at once. With
no rules, carts that keep coming for a, b and for a, c can keep out someone who needs b and c.

## Changing the policy
**A movement must keep its zones, and their order, until nobody is moving on it.** The package can't
tell that a request was released on other zones. If Ada was released on "out" with the zone a, and a
new policy gives "out" the zone b, then Bo is released into a while she's still there, with no
error. So give the changed route a new name, and keep "out" as it was until nobody is moving on it.

## Gaps
`unsettled` has a gap for each pair of movements that share a zone and have an open case. A case is
a pair of classes that no rule settles when both have just arrived, and `depends_on_timing` marks
one that's settled for some other arrivals and waits.

A movement is paired with itself too, so a forgotten rule between rush and routine jobs at one press
is found. That gap has each of its zones once, and each open pair of different classes once, with
the earlier class first. **Two requests with the same movement and the same class are never
listed,** since only timing or the tie-break can separate them. Gaps are in the order that their
first movements were defined, and then their second, and cases are in the same order by their
classes.

## What's proved
These hold for every policy and input. Each link leads to the exact terms, and
[promises.stet](promises.stet) has the words that they share. *Rivals* are two who wait and share a
zone, of whom neither is stuck or in the other's way. Someone moving *holds* the zones that their
movement lists after those that they've left behind.

- **[Every call comes back.](promises/valid.stet)** None panics or runs forever. `decide` and
  `Policy.new` fail just in the cases in the table above, and a policy keeps what it was given.
- **[Who goes.](promises/releases.stet)** No two who share a zone are released together, and nobody
  is released into a zone that someone moving holds or where someone else stands. Nobody who is
  moving is held or released again, and everyone waiting is released or held, once. If nothing is
  moving and someone who waits isn't stuck, at least one is released.
- **[Rules](rules.stet) and [ties.](promises/clearing.stet)** Each kind of rule means what its table
  says, and the first that tells two apart decides. `go` is in the clearing order. If all of
  someone's waits are `:unsettled`, one of those whom they wait for is earlier in that order.
- **[Jams.](promises/jams.stet)** Just the jams and just the stuck are reported, in the orders given
  above. The error is gridlock just when the requests are valid and it's as described there.
- **[Circles.](promises/circles.stet)** Each circle is broken as described above, and all others who
  must yield to a rival are held for it. `circles` has just the winners, in the clearing order, each
  with a shortest circle that it wins and just those that it passed. Who is moving, and how far
  they've come, [never changes](proved.stet) `circles`, `jams` or `stuck`.
- **[Waits.](promises/waits.stet)** Everyone held waits for someone, and each reason is true. The
  waits name just those who hold or stand in the request's zones, and the rivals who passed it, have
  right of way and weren't passed, or are released with no rule between them. Waits never go round
  in a circle, except among one jam's members.
- **[Gaps.](promises/gaps.stet)** `conflicts` has just the pairs of different movements that share a
  zone. A rule settles any two conflicting requests that differ in movement or class, whatever their
  timing, unless `unsettled` lists their case. Each listed case is such a pair, is open when both
  have just arrived, and has the right `depends_on_timing`.

The proofs don't follow traffic over time, so they don't promise anyone a turn. They take your word
for who is moving, on which zones, how far they've come and where everyone stands. They don't cover
running out of memory or how long a call takes, and they assume some facts about Stet's standard
library. No rule is left to a check at run time.

**A program that imports the package can't be released yet.** It builds and runs, and
`stet prove deps` passes there, but its own `stet prove` and `stet release` fail to prove about a
dozen of the package's claims again.

## What's only tested
- No list of waits or of those passed names anyone twice, and the order of `moving` and `waiting`
  never changes a decision. About 45,000 random decisions are compared with a plain version's.
- The clearing order, as the proofs define it, is the recursion that's described above.
- Nobody starves with `:overdue` first, if nobody stands anywhere, movements end and arrivals are
  true.
- No two meet, over time, as they pass through their zones in order and leave them behind.
- Conflicts name the right zones, and conflicts, gaps and cases are listed once each, in order.
- A refused policy or request gets the right error, with the right wording.
- Time keeps in step with a call's arguments and answer, on the floors that [test/](test) draws.

## Speed
Time grows with the conflicting pairs, times the zones that each pair shares and the rules tried for
it, and a rule costs as much as its lists are long. Standing adds time for each zone that's stood in
and each wait that it causes, but conflicts with the stuck cost nothing. 10,000 robots on a grid
take about 20 ms, and 100,000 in a row or in gridlock take a quarter of a second at most. Zones left
behind cost nothing, and a zone that's listed again costs a little for each request but nothing for
each pair. These are the cases that are known to be slow:

| Case | How it grows | For example |
|-|-|-|
| A crowd wants one zone. | Time and memory grow with its square. | 4,000 take up to 1 s and 700 MB. |
| That crowd is in circles. | Time grows with its cube, if they have over three members. | 4,000 take 5 to 7 s, or 2 s in circles of three. |
| A crowd is jammed in one zone, and it isn't gridlock. | Each member lists all the others as waits. | 8,000 take 8 s and 4 GB. |
| Jobs on scattered machines are in circles. | Time grows about as the jobs times their square root. | 100,000 take 2 s, and a million take 50 s. |
| Circles all pass through two sweeps of the whole floor. | Time grows with the square of the circles. | 32,000 take 3 s. |
| Each crossing has its own rules. | Time grows with the square of the floor, so share the rules. | 10,000 crossings take 29 s. |
| `unsettled` has many classes. | Time grows with their square. | 10,000 machines with 100 classes take 13 s. |

At worst, finding the shortest circles takes time by the winners times the conflicting pairs.

## Working on the package
[ARCHITECTURE.md](ARCHITECTURE.md) says how the files fit together, and which to read first.
[NOTES.md](NOTES.md) has the rules that must always hold, and the finer points that this page omits.
