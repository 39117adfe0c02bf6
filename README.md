# yields

A Stet package that decides who yields to whom: warehouse robots at a crossing, simulated traffic,
or jobs that share equipment. You define movements, the zones each occupies, and ordered rules. Given
who is moving and who is waiting, it says who may go now and whom each of the others is waiting for.
It keeps no state and reads no clock, so call it again whenever someone arrives, leaves a zone or
finishes, or time passes.

Add it with `stet add PATH/TO/THIS/FOLDER local/yields`, and then:

```stet
import local/yields { Group, Movement, Policy, Request }

fn main() {
  policy = Policy.new(
    movements: [
      Movement { name: "along", approach: "aisle", zones: ["crossing"] },
      Movement { name: "across", approach: "bay", zones: ["crossing", "door"] },
    ],
    rules: [
      :overdue(30s),
      :by_class(["forklift"]),
      :yields(Group { approaches: ["bay"] }, Group { approaches: ["aisle"] }),
    ],
    tie_break: [:longest_wait],
    classes: ["picker", "forklift"],
  )

  now = Clock.now()
  waiting = [
    Request { id: "Ada", movement: "across", class: "picker", arrived: now - 9s },
    Request { id: "Bo", movement: "along", class: "picker", arrived: now - 2s },
  ]

  // Next time, pass those who were released as `moving`, until they've left their zones.
  decision = policy.decide(moving: [], waiting: waiting, now: now)
  for request in decision.go { Console.print("{request.id} goes") }
  for held in decision.held {
    for wait in held.waits_for { Console.print("{held.request.id} waits for {wait.id}") }
  }
}
```

This prints `Bo goes` and `Ada waits for Bo`. [demo/main.stet](demo/main.stet) follows a crossing
over several seconds, with a circle and a gap in its rules.

| Call | What it returns |
|-|-|
| `Policy.new(movements, rules, tie_break, classes)` | A policy. It fails if a rule or the tie-break uses an undefined name or a negative time, or a name is defined or ranked twice. `classes` is optional. |
| `decide(moving, waiting, now)` | `go`, `held` (each with whom it waits for, and why), `circles`, `jams` and `stuck`. It fails on an unknown movement, class or zone, a repeated id, a bad number of [zones left behind](#zones-left-behind), or [gridlock](#standing-and-jams). |
| `unsettled()` | The conflicting pairs of movements that the rules don't always settle, and for which classes. That includes a movement against itself: see [Gaps](#gaps). |
| `conflicts()` | Every pair of different movements that share a zone. Zones aren't declared, so look here for a misspelled one. |
| `ruling(first, second, now)` | Which of two requests yields, and by which rule. |

## Changing the policy
**A movement must keep its zones, and their order, until nobody is moving on it.** A moving request
holds the zones that its movement has in the policy that you ask, and the package can't tell that it
was released on others. If Ada was released on "out" with the zone a, and a new policy gives "out"
the zone b, then Bo is released into a while she's still there, with no error.

So give a changed route a new name meanwhile. Keep "out" as it was, and add "detour" with b for
those who are still to go. Once nobody is moving on "out", you can change it or drop it.

## Rules
For two requests that share a zone, the first rule that tells one to yield, and not the other,
decides, unless it's [set aside in a circle](#circles-and-ties). Answers name a rule by its
position, from 0.

| Rule | Who yields |
|-|-|
| `:yields(a, b)` | Anyone in group `a`, to anyone in group `b`. A `Group` can ask for `classes`, `approaches`, `movements` and `waited_at_least`, and `Group {}` is everyone. |
| `:by_class(order)`, `:by_approach(order)` | Whoever is listed later. The unlisted come last, and are level. |
| `:first_come(margin)` | Whoever arrived later by more than the margin. |
| `:overdue(time)` | The later arrival, once the earlier has waited that long. |

You wait for everyone you yield to, even while they're held up themselves. Priority can starve the
lower side, and with no rule between them, so can a stream of others who each need just one of your
zones. So put `:overdue` first if everyone has to get a turn, though
[standing](#standing-and-jams) can still starve someone. Take `arrived` and `now` from one clock,
since a request that's dated an hour ahead is overdue an hour late.

## Circles and ties
The tie-break is a list of `:longest_wait`, `:by_class(order)` and `:by_approach(order)`, tried in
order, and then the lowest id. It has two jobs. Where someone is in another's way, the
[clearing order](#standing-and-jams) does them instead.

- **Yielding goes round in a circle.** The member who is first by the tie-break stops yielding to
  the next member, who waits for it instead. `circles` has an entry for each such winner, with a
  shortest circle that it wins and everyone it passed. A winner still waits for whatever else is in
  its way.
- **No rule settles a pair, and both could go.** The one who is first by the tie-break goes.

**A circle can set aside any rule, even the first.** Say that rule 0 has pickers yield to medics,
but later rules have a medic yield to a forklift, and the forklift to a picker. If the picker wins
that circle by the longest wait, it goes ahead of the medic. So a class that must win its circles
belongs first in the tie-break too, as in `tie_break: [:by_class(["medic"]), :longest_wait]`. Even
then, standing can bring another ahead: a picker who is in one medic's way comes before that medic
in the clearing order, and so can win a circle against a medic who comes later.

A release doesn't take effect within the same decision. Releasing a member of a circle can end a
circle that someone else was held for, so asking again at once can, rarely, release more.

## Zones left behind
A moving request holds all of its movement's zones, unless it says in `left_behind` how many of them
it has left. They're counted from the first that the movement lists, so if you use this, **list each
movement's zones in the order of travel.** Those zones are free at once, and others may be released
into them by the usual rules. Whoever needs a remaining zone still waits, as `:under_way`.

```stet
import local/yields { Movement, Policy, Request }

fn main() {
  policy = Policy.new(
    movements: [
      Movement { name: "north", zones: ["se", "ne"] },
      Movement { name: "east", zones: ["sw", "se"] },
    ],
    rules: [],
    tie_break: [:longest_wait],
  )

  now = Clock.now()
  bo = Request { id: "Bo", movement: "east", arrived: now - 2s }
  for left_behind in [0, 1] {
    ada = Request { id: "Ada", movement: "north", arrived: now - 9s, left_behind }
    decision = policy.decide(moving: [ada], waiting: [bo], now: now)
    Console.print(if decision.go.is_empty() { "Bo waits" } else { "Bo goes" })
  }
}
```

This prints `Bo waits`, and then `Bo goes`, since Ada has left "se".

- A request that has left all of its zones still counts as moving, and its id is still taken.
- A zone stays held if the movement lists it again further on, or if the request still has it in
  [`stands_in`](#standing-and-jams).
- `decide` fails with `:bad_left_behind(request, number)` if the number is negative, is more than
  the movement lists, or isn't 0 for a request that's waiting. That's reported ahead of gridlock.
- `conflicts`, `unsettled` and `ruling` ignore the number, even a bad one.

**Reporting zones left behind can starve someone who used to get a turn, so put `:overdue` first.**
Others can now follow each other so closely that a request's zones are never all free at once. Say
that there are no rules, carts keep coming for the zones a, b and for a, c, and each takes a second
for a zone. Bo, who arrives at 1 second and needs b and c, goes at 4 if the carts report nothing. If
they report, one always takes a as the last one leaves it, and Bo never goes. With `:overdue(5s)` as
the first rule, the carts that came after Bo yield, and Bo goes at 7.

## Standing and jams
A request, waiting or moving, can list the zones that it takes up now in `stands_in`. They needn't
be its own movement's, but some movement has to have each. `conflicts`, `unsettled` and `ruling`
ignore standing.

- **In the way.** B is in A's way if B stands in a zone of A's movement. A then waits for B, as
  `:in_the_way` if B is waiting, even if B is released in that decision, or as `:under_way` if B is
  moving. No rule applies between the two. A keeps its right of way over others.
- **Jams.** A jam is a largest group of two or more who wait, each in every other's way, directly or
  through other members. They're *stuck*, and so is anyone waiting with someone stuck in their way.
  The stuck wait for just those who stand in or still hold their zones, and no rule applies to them.
  `stuck` and each jam's `members` are in tie-break order, and `jams` is in that of their first
  members. The stuck come last in `held`.
- **Gridlock.** If nothing is moving, someone is waiting and all who wait are stuck, `decide` fails
  with `:gridlock(jams)`.
- **The clearing order** takes those who aren't stuck in tie-break order, but before each, in the
  same manner, everyone not yet taken who is in its way. A step of a circle can be to someone in the
  way, but its winner's never is, so only rules are ever set aside.

A jam lasts until you reroute one of its members. Here two robots meet head on, and the last turns
into a bay:

```stet
import local/yields { Movement, Policy, Request }

fn main() {
  policy = Policy.new(
    movements: [
      Movement { name: "east", zones: ["a", "b"] },
      Movement { name: "west", zones: ["b", "a"] },
      Movement { name: "aside", zones: ["b", "bay"] },
    ],
    rules: [],
    tie_break: [:longest_wait],
  )

  now = Clock.now()
  ada = Request { id: "Ada", movement: "east", arrived: now - 9s, stands_in: ["a"] }
  bo = Request { id: "Bo", movement: "west", arrived: now - 2s, stands_in: ["b"] }
  report(policy, [ada, bo], now)
  report(policy, [ada, Request { ..bo, movement: "aside" }], now)
  report(policy, [ada], now + 1s)  // Bo has left the floor by the bay.
}

fn report(policy: Policy, waiting: [Request], now: Moment) {
  decision = policy.decide([], waiting, now) catch :gridlock(jams) {
    for jam in jams { Console.print("Gridlock: {jam.members.join(", ")}") }
    return
  }

  // While anyone else can move, the jams come with the decision.
  for jam in decision.jams { Console.print("Jam: {jam.members.join(", ")}") }
  for request in decision.go { Console.print("{request.id} goes") }
}
```

This prints `Gridlock: Ada, Bo`, `Bo goes` and `Ada goes`. A robot that's parked takes up floor too,
so pass it as moving, on a movement with no zones. Gridlock is then never an error, so watch `jams`.

**With standing, `:overdue` no longer promises everyone a turn.** No rule moves someone who is in
the way. The stuck wait until you clear their jam, and have no right of way meanwhile, however long
they've waited. Even with no jam, a request waits for as long as others stay in its zones or keep
turning up in them, and so does everyone who yields to it.

## Gaps
`unsettled` has a gap for each pair of movements that share a zone, and a case in it for each pair
of classes that no rule settles when both have just arrived. `depends_on_timing` marks a case that's
settled for some other arrivals and waits.

A movement that has a zone is paired with itself too, so a forgotten rule between rush and routine
jobs at one press is found. That gap names the movement as both `first` and `second`, with each of
its zones once. It has each open pair of different classes once, with the one that was defined
earlier first. **Two requests with the same movement and the same class are never listed.** Only
timing or the tie-break can separate them, so every movement would be.

Gaps are in the order that their first movements were defined, and then their second, so a
movement's gap with itself comes just before its gaps with later ones. Cases are in the order of
their first class, and then their second. A pair with no open case has no gap.

## What's proved
These hold for every policy and every input. [promises.stet](promises.stet) and
[proved.stet](proved.stet) have their exact terms.

**Every call comes back.** None panics or runs forever. `decide` fails just when there's an unknown
movement, class or zone, a repeated id, a bad number of zones left behind, or gridlock. `Policy.new`
fails just in the cases in the table above, and otherwise keeps the movements, classes, rules and
tie-break that it was given.

Below, *rivals* are two who wait and share a zone, of whom neither is stuck or in the other's way.
The rules apply only between rivals. Someone moving *holds* the zones that their movement lists
after those that they've left behind.

**Who goes**
- No two who share a zone are released together, and nobody is released into a zone that someone
  moving holds, or where someone else stands.
- Nobody who is moving is held or released again. Everyone waiting is either released or held, once.
- If nothing is moving and someone who is waiting isn't stuck, at least one is released. A parked
  robot that you pass as moving counts as moving, and can hold everyone up with no jam reported.
- Each kind of rule means what its table says, and the first that tells two apart decides.
- `go` is in the clearing order. If all of someone's waits are `:unsettled`, one of those whom they
  wait for is earlier in that order.

**Jams**
- `jams` has just the jams and `stuck` just the stuck, in the orders given above, and the stuck are
  last in `held`.
- The error is gridlock just when the requests are valid, nothing is moving, someone is waiting and
  all who wait are stuck. It carries just the jams, in the same order.

**Circles**
- In every circle, the member who is first in the clearing order stops yielding to the next, who
  waits for it instead. No rule is set aside anywhere else: all others who must yield to a rival are
  held for it.
- `circles` has one entry for each such winner, in the clearing order, and no others. Its `members`
  are a shortest one of the circles that the winner wins, and `passed` has just those that it
  stopped yielding to.
- The waits in an answer never form a circle, except among one jam's members.
- Who is moving, and how many zones they've left behind, never changes `circles`, `jams` or `stuck`.

**Waits**
- Everyone held waits for someone, and each wait's reason is true. It names someone who holds or
  stands in one of the held request's zones, or else a rival who has right of way over it, passed it
  in a circle, or is released with no rule between them.
- Nobody waits for a moving request on account of a zone that it has left, unless it still has that
  zone in `stands_in` or comes to it again.
- A list of waits leaves out nobody who holds or stands in one of the held request's zones. Nor does
  it leave out a rival who passed it, is released with no rule between them, or has right of way
  over it and wasn't passed.

**Conflicts**
- `conflicts` has just the pairs of different movements that share a zone.
- Any two conflicting requests that differ in movement or in class are settled by a rule, whatever
  their timing, unless `unsettled` lists their case.
- Each case that it lists shares a zone, differs in movement or in class, and is open when both have
  just arrived. Its `depends_on_timing` is true just when some arrivals and some time would have a
  rule settle it.

**Where the proofs stop.** They don't follow traffic over time, so they don't promise anyone a turn.
They take your word for who is moving, on [which zones](#changing-the-policy), how far they've come
and where everyone stands. They don't cover running out of memory, or how long a call takes. They
rely on Stet's standard library, of which a few facts, such as that a sort only looks at its own
items, are assumed. No rule is left to a check at run time.

## What's only tested
- That no list of waits or of those passed names anyone twice, and that the order of `moving` and
  `waiting` makes no difference. Whole decisions are compared with a plain version on about 45,000
  random policies: 35,000 of them with standing, and 15,000 of those with zones left behind too.
- That the clearing order, as the proofs define it, is the recursion that's described above. They
  find each next one by going from the first who isn't taken to the first left in its way, and so on.
- That nobody starves with `:overdue` first, as long as nobody stands anywhere, movements end and
  arrival times are true.
- That no two meet, over time, as they pass through their zones in order and leave them behind.
- The zones that a conflict names, and the order of `conflicts`, `unsettled` and a gap's cases, with
  nothing listed twice.
- Which error a refused policy or an invalid request gets, and the wording of errors.
- That time stays within a fixed allowance for each item of a call's arguments and answer, on large
  grids, scattered jobs and crowds whose movements repeat their zones
  ([test/growth.stet](test/growth.stet)). [Speed](#speed) says where it grows faster than they do.

## Speed
Time grows with the conflicting pairs, times the zones that each pair shares and the rules tried for
it. A rule costs as much as its lists are long. As measured by [test/large.stet](test/large.stet),
10,000 robots on a grid take about 20 ms, 22,500 in a tangle of circles take 0.15 s, and 1,000 under
a table of 1,000 rules take 25 ms.

A zone that a movement lists again is read again for each request on it, whether waiting, moving or
standing, but adds nothing for each pair. 1,000 who wait for a shuttle take 45 ms if it lists its
two zones once, and 60 ms if it lists them 1,000 times over.

Standing adds time for each zone that's stood in or wanted, and for each wait that it causes, times
the zones involved. Conflicts with the stuck cost nothing. A row of 100,000 robots takes 0.25 s, and
gridlock among 100,000 takes 0.1 s, even if they all stand in one cell. But if anyone is moving or
isn't stuck, the decision lists each one's waits, and 8,000 jammed in one cell take 8 s and 4 GB.
Zones that are left behind cost nothing, and 100,000 robots behind as many that are moving take
0.1 s.

`unsettled` tries each pair of classes for each conflict, and for each movement against itself, so
its time grows with the square of the classes too. With all the classes ranked by a rule, 10,000
machines take about 20 ms for 10 classes, and 13 s for 100.

A crowd that all wants one zone is the worst case, since every pair conflicts. Both time and memory
then grow with the square of the crowd: first come, first served takes 40 ms for 1,000, and up to a
second and 700 MB for 4,000.

Each winner's shortest circle is searched for separately, from both ends, so circles can make time
grow faster than the arguments and the answer. At worst, it grows with the winners times the
conflicting pairs. These are the cases that are known:

- **Scattered jobs.** Where each job's few rivals are anywhere on the floor, time grows about as the
  jobs times their square root. With three machines each, drawn from as many as there are jobs, and
  classes that yield in a circle, 25,000 take 0.3 s, 100,000 take 2 s and a million take 50 s. With
  no circles, they take 0.1 s, 0.5 s and 7 s.
- **A crowd at one zone.** If nearly all are in circles of three, 1,000 take 0.1 s and 4,000 take
  2 s. With longer circles, time grows with the cube of the crowd: 0.2 s, and 5 to 7 s.
- **Two sweeps of the whole floor.** Time can grow with the square of the circles that all pass
  through two such requests: 32,000 take 3 s. Through just one, 100,000 take 1 s.
