// fairness.tests checks that each lesson is fair.
import ./class { Class }
import ./helpers { puzzle_titled }
import ./model
import ./solver

test "each par is the fewest moves that win" {
  for it in all { expect solver.shortest_route(Class(it.room))?.size == it.par }
  for it in all {
    expect model.hangs_to_win(it.room).get(model.opening(it.room)) == it.par
  }
}

test "there are three lessons for each of five days, and no two share a title" {
  expect all.size == days.size * per_day and Set.of(all.map(it => it.title)).size == 15
}

// Whether some first move would free every truant, if only the teacher's shadow didn't go too.
fn has_tempting_move(title: Str) -> Bool {
  room = puzzle_titled(title).room
  for hook in 0..room.hooks.size {
    next = Class(room).after_move(hook) else continue
    staying = List.filled_by(room.seats.size, i => i).filter(i => next.owners[i] is not none)
    if staying.all(shadow => room.seats[shadow].role == :pupil) { return true }
  }

  false
}

test "the notes that promise a tempting first move are right" {
  expect has_tempting_move("Fire Drill") and has_tempting_move("Long Division")
  expect not has_tempting_move("Registration")
}
