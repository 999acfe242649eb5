// Finds the homework rooms, and prints them as site/src/rooms.txt has them. It finds the same ones
// on every run.
import parallel
import random { Rng }
import /site/src/class { Class }
import /site/src/listing
import /site/src/room { Room }
import /site/src/solver
import ./fairness
import ./furnish

// A set's numbers are shared out evenly among its pars, in order, and take turns at its truants.
data Plan { title: Text, desks: Size, hooks: Size, truants: List<Int>, pars: List<Int> }

const plans: List<Plan> = [
  Plan { title: "Easy", desks: 5, hooks: 4, truants: [1], pars: [3, 4] },
  Plan { title: "Medium", desks: 6, hooks: 5, truants: [2], pars: [5, 6, 7] },
  Plan { title: "Hard", desks: 7, hooks: 5, truants: [2, 3], pars: [8, 9, 10] },
]

const per_set = 100

// After this many changes, a room that isn't right yet is given up for a fresh one.
const patience = 50_000

fn main() {
  for plan in plans {
    for line in parallel.filled_by(per_set, index => find(plan, index)) { Console.print(line) }
  }
}

// Each room has dice of its own. That no two came out alike is for homework.tests to check.
fn find(plan: Plan, index: Int) -> Text {
  par = plan.pars[index * plan.pars.size / per_set]
  truants = plan.truants[index % plan.truants.size]
  var dice = random.stream(plan.desks, index)
  loop {
    rough = furnish.any_room(edit dice, plan.desks, plan.hooks, truants)
    room = improve(edit dice, rough, par) else continue
    return listing.write("{plan.title} {index + 1}", par, furnish.in_order(room))
  }
}

// Keeps each change that's no worse, until the room is fair and has this par.
fn improve(edit dice: Rng, take rough: Room, par: Int) -> Room? {
  var room = rough, least = distance(room, par)
  for _ in 0..patience {
    if least == 0 { return room }
    changed = furnish.rearranged(edit dice, room)
    left = distance(changed, par)
    if left <= least { (room, least) = (changed, left) }
  }

  none
}

// How far the room is from being right, where any fair room is closer than any unfair one.
fn distance(room: Room, par: Int) -> Int {
  faults = fairness.faults(room)
  if faults > 0 { return par + faults }
  route = solver.shortest_route(Class(room)) else return par

  // Going back and forth between two hooks isn't much of a puzzle.
  is_varied = Set.of(route).size >= 3
  min(par, (par - route.size).abs() + (if is_varied { 0 } else { 1 }))
}
