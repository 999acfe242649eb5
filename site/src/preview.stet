// The signs that go up on the wall while the lamp is held up to a hook, and where each one goes.
import ./report { Report }
import ./room { Role }
import ./scene { Scene, wall_height }

pub type Sign = swap | crowd | exit | teacher_out

// A sign as it's put up on the wall, which is a disc with its middle at x and y.
pub data Placard { sign: Sign, x: F64, y: F64 }

pub const sign_radius = 17.0
const sign_width = 2.0 * sign_radius

// A sign for each shadow that the move would affect. A pair shares one, where they overlap.
pub fn signs_for(scene: Scene, move: Report) -> List<Placard> {
  // The warning goes up just when the teacher's shadow would leave.
  claim has_warning(result) == has_teacher(scene, move.escaped)

  // No sign covers any part of another.
  claim are_apart(result)

  var signs = List<Placard>()

  // The first signs get the lowest places, so the warning never has to make way.
  leaving = move.escaped.sorted_by(it => scene.room.seats[it].role != :teacher)
  for done, shadow in leaving {
    invariant has_warning(signs) == has_teacher(scene, leaving[..done])

    sign: Sign = if scene.room.seats[shadow].role == :teacher { :teacher_out } else { :exit }
    put_up(edit signs, sign, scene.figures[shadow].x)
  }

  for (a, b) in move.swaps {
    (first, second) = (scene.figures[a].ends(), scene.figures[b].ends())
    put_up(edit signs, :swap, (max(first.0, second.0) + min(first.1, second.1)) / 2.0)
  }

  for shadow in move.crowded { put_up(edit signs, :crowd, scene.figures[shadow].x) }
  signs
}

// A sign that would land on another goes higher, and so stays on its own shadows.
fn put_up(edit signs: List<Placard>, sign: Sign, x: F64) {
  claim has_warning(signs) == (has_warning(old signs) or sign == :teacher_out)
  claim if are_apart(old signs) { are_apart(signs) }

  var y = wall_height - 28.0
  while signs.any(it => (x - it.x).abs() < sign_width and (y - it.y).abs() < sign_width) {
    y -= sign_width
  }

  signs.push(Placard { sign, x, y })
}

spec fn has_warning(signs: [Placard]) -> Bool {
  any it in signs { it.sign == :teacher_out }
}

spec fn has_teacher(scene: Scene, shadows: [Int]) -> Bool {
  any shadow in shadows { scene.room.seats.get(shadow)?.role == Role.teacher }
}

spec fn are_apart(signs: [Placard]) -> Bool {
  every later in 0..signs.size {
    every earlier in 0..later {
      not ((signs[later].x - signs[earlier].x).abs() < sign_width
        and (signs[later].y - signs[earlier].y).abs() < sign_width)
    }
  }
}
