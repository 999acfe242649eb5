// Finds the homework rooms, and prints them as site/src/rooms.txt has them. It finds the same ones
// on every run.
import parallel
import random { Rng }
import /site/src/class { Class }
import /site/src/lessons
import /site/src/listing
import /site/src/room { Room }
import /site/src/solver
import ./fairness
import ./furnish
import ./taken { Taken }

// A set's numbers are shared out evenly among its pars, in order, and take turns at its truants.
data Plan { title: Text, desks: Size, hooks: Size, truants: List<Int>, pars: List<Int> }

const plans: List<Plan> = [
  Plan { title: "Easy", desks: 5, hooks: 4, truants: [1], pars: [3, 4] },
  Plan { title: "Medium", desks: 6, hooks: 5, truants: [2], pars: [5, 6, 7] },
  Plan { title: "Hard", desks: 7, hooks: 5, truants: [2, 3], pars: [8, 8, 9, 9, 10] },
]

const per_set = 100

// After this many changes, a room that isn't right yet is given up for a fresh one.
const patience = 50_000

fn Plan.par(self, index: Int) -> Int { @pars[index * @pars.size / per_set] }

fn main() {
  var taken = Taken()
  for lesson in lessons.all { taken.add(lesson.room) }
  for plan in plans {
    // These are found side by side, so some repeat each other and have to be found again.
    drafts = parallel.filled_by(per_set, index => find(plan, index, taken))
    for index, draft in drafts {
      room = if taken.has(draft) { find(plan, index, taken) } else { draft }
      taken.add(room)
      Console.print(listing.write("{plan.title} {index + 1}", plan.par(index), room))
    }
  }
}

fn find(plan: Plan, index: Int, taken: Taken) -> Room {
  truants = plan.truants[index % plan.truants.size]
  var dice = random.stream(plan.desks, index)
  loop {
    rough = furnish.any_room(edit dice, plan.desks, plan.hooks, truants)
    room = improve(edit dice, rough, plan.par(index), taken) else continue
    return furnish.in_order(room)
  }
}

// Keeps each change that's no worse, until the room is fair, has this par, and is new.
fn improve(edit dice: Rng, take rough: Room, par: Int, taken: Taken) -> Room? {
  var room = rough, least = distance(room, par, taken)
  for _ in 0..patience {
    if least == 0 { return room }
    changed = furnish.rearranged(edit dice, room)
    left = distance(changed, par, taken)
    if left <= least { (room, least) = (changed, left) }
  }

  none
}

// How far the room is from being right, where any fair room is closer than any unfair one.
fn distance(room: Room, par: Int, taken: Taken) -> Int {
  faults = fairness.faults(room)
  if faults > 0 { return par + faults }
  route = solver.shortest_route(Class(room)) else return par

  // Going back and forth between two hooks isn't much of a puzzle.
  is_varied = Set.of(route).size >= 3
  if route.size == par and taken.has(room) { return 1 }
  min(par, (par - route.size).abs() + (if is_varied { 0 } else { 1 }))
}
