# How the code fits together
Read [README.md](README.md) first, for the package's words, and [NOTES.md](NOTES.md) for the rules
that must always hold. Then read yields.stet, and follow `Policy.decide` through the table below.
`stet doc FILE --code` prints a file without its claims and proofs.

## The code
yields.stet is the only module that callers import. It has the main types and calls, and its parts
(`part of yields`) are the files that know about requests. The other modules know only numbers and
the names of zones. A decision takes these steps:

| Step | Part of yields | The modules that it uses |
|-|-|-|
| 1. Refuse bad requests, and put the rest in tie-break order. | checks.stet | |
| 2. Find the jams and the stuck, and put the rest, who are *free*, in the clearing order. | standing.stet | jams.stet and clearing.stet |
| 3. Find who blocks whom, who are rivals, and who yields to whom. | scene.stet | zones.stet |
| 4. Put the free in one line, which breaks the circles. | | circles.stet, with order.stet for the line and shortest.stet for each reported circle |
| 5. Release all who have nobody to wait for, and list the others' waits. | scene.stet | |

Several steps share these:
- rules.stet has the rules and the tie-break.
- in_way.stet works out who is in whose way, and positions.stet has helpers for lists of positions.
- knots.stet finds those who all lead to each other, for both jams.stet and order.stet.
- walks.stet defines steps, walks and circles in a graph, for the claims of the other modules.

Outside a decision, checks.stet also checks a policy, and gaps.stet has `unsettled`.

## The promises and the proofs
The claims at the top of the public functions are the promises. promises.stet and promises/ define
their terms, and proved.stet has the one promise that's about two calls.

The files in proofs/ only say why the claims hold, so you needn't read one until its proof breaks.
- **For a module,** the file of the same name proves its claims. order.stet has halves.stet too.
- **For `decide`,** start at proofs/decide.stet. The lemmas that lead from positions to requests are
  in standing.stet (step 2), ties.stet (the orders), rounds.stet (circles), scene.stet (releases and
  waits), waits.stet (that waits don't go round) and moving.stet (for proved.stet).
- **For `conflicts` and `unsettled`,** they're in gaps.stet.
- proofs/found/ holds the results of long searches, which `stet prove` writes. Commit them.

## The tests
- A .tests file beside a module tests that module alone.
- tests/ uses the package as a caller does. Its helpers are in floors.tests and crossroads.tests for
  small cases, worlds.tests for random ones, and answers.tests for reading a decision.
- tests/model.tests is a slow, plain version of the package. Like the spec functions, it must never
  share code with what it checks.
- test/ has the scripts that time large inputs. test/common/timing.stet says where a new check goes.

A change has to pass `stet prove --thorough` and `stet test --thorough --scripts`.
