// Calls `decide` once a second, as a controller would, and watches what happens over time.
import random { Rng }
import yields { Policy, Request }
import ./worlds { World }

type Trip { request: Request, ends: Moment }

type Floor {
  world: World,
  policy: Policy,
  now: Moment = Moment.epoch(),
  trips: List<Trip> = [],
  waiting: List<Request> = [],
  arrivals: Int = 0,
  releases: Int = 0,
  frees_zones: Bool,
}

const longest_trip = 3

fn Floor.new(take world: World, frees_zones: Bool) -> Floor {
  Floor { policy: world.policy(), world, frees_zones }
}

fn Floor.arrive(edit self, edit rng: Rng) {
  @waiting.push(@world.request(edit rng, "r{@arrivals}", @now))
  @arrivals += 1
}

fn Floor.tick(edit self, edit rng: Rng) {
  decision = @policy.decide(@trips.map(trip => trip.request), @waiting, @now)
  for request in decision.go {
    expect not @trips.any(trip => @world.needs_remaining(request, trip.request))
    @trips.push(Trip { request, ends: @now + (1 + rng.below(longest_trip)) * 1s })
    @releases += 1
  }

  expect @waiting.is_empty() or not @trips.is_empty()
  @waiting = decision.held.map(held => held.request)

  // Asking again at once releases nobody whose zones have just been taken.
  again = @policy.decide(@trips.map(trip => trip.request), @waiting, @now)
  expect again.go.all(
    request => not @trips.any(trip => @world.needs_remaining(request, trip.request))
  )

  // Each is in the first zone that it hasn't left, and however fast they go, no two meet.
  if @frees_zones {
    for edit trip in @trips { @world.advance(edit rng, edit trip.request) }
  }

  places = @trips.filter_map(
    trip => @world.movement(trip.request.movement).zones.get(trip.request.left_behind)
  )
  expect Set.of(places).size == places.size

  now = @now + 1s
  @now = now
  @trips.retain(trip => trip.ends > now)
}

test "under any policy, nobody collides and the floor empties" (seed: u32) {
  var rng = random.new(seed)
  var floor = Floor(World(edit rng), frees_zones: each(false, true))
  for _ in 0..10 {
    for _ in 0..rng.below(4) { floor.arrive(edit rng) }
    floor.tick(edit rng)
  }

  for _ in 0..floor.arrivals * longest_trip { floor.tick(edit rng) }
  expect floor.waiting.is_empty() and floor.releases == floor.arrivals
}

test "with overdue as the first rule, nobody starves on a floor that's always full" (seed: u32) {
  crowd = 6
  var rng = random.new(seed)
  var world = World(edit rng)
  world.rules.insert(0, :overdue(4s))
  var floor = Floor(world, frees_zones: each(false, true))
  for _ in 0..60 {
    while floor.waiting.size < crowd { floor.arrive(edit rng) }
    floor.tick(edit rng)

    // Once overdue, a request waits at most for what's moving, and for those that came no later.
    limit = 4s + crowd * longest_trip * 1s
    expect floor.waiting.all(request => floor.now - request.arrived <= limit)
  }
}
