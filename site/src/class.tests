import ./helpers { back, front, plain_class, played, try_every_move }
import ./lessons
import ./model

// The middles of the shadows at each seat. The door is from 850 to 950.
//   hook at   Ada   Ben   Ms Owl
//   600       400   725   100
//   300       700   800   175
//   200       800   825   200    Ada's and Ben's overlap, and Ben's touches the door.
//   260       740   810   185    They overlap, short of the door.
//   100       900   850   225    Both touch the door.
fn small_class() -> Class {
  seats = [front(:ada, :truant, 500), back(:ben, :pupil, 700), back(:ms_owl, :teacher, 200)]
  plain_class(seats, [600, 300, 200, 260, 100], 850)
}

test "shadows that fall apart keep their owners" {
  class = played(small_class(), [1])
  expect class.owners == [0, 1, 2] and class.lamp == 1 and class.hangs == 1
}

test "shadows that overlap swap owners, and then fall by their new owners' desks" {
  class = played(small_class(), [3, 0])
  expect class.owners == [1, 0, 2]
  expect class.wall()[0].map(span => F64(span.left) / F64(span.per)) == 697.5
}

test "coming back to the hook swaps them back" {
  expect played(small_class(), [3, 0, 3]).owners == [0, 1, 2]
}

test "a shadow at the door leaves before it can swap, and doesn't return" {
  expect played(small_class(), [2]).owners == [0, none, 2]
  expect played(small_class(), [2, 3, 0]).owners == [0, none, 2]
}

test "the game is won when the truant is out, whoever owned it, and then the lamp stays put" {
  class = played(small_class(), [3, 2])
  expect class.owners == [none, 0, 2] and class.outcome() == :won
  expect class.after_move(0) is none
}

test "the teacher's shadow leaving loses the game, even beside the last truant" {
  class = plain_class([front(:ada, :truant, 500), back(:ms_owl, :teacher, 700)], [600, 100], 850)
  expect played(class, [1]).owners == [none, none]
  expect played(class, [1]).outcome() == :teacher_left
}

test "a third that slips out doesn't spoil the swap" {
  // From the second hook, the shadows are at 750, 810 and 700. Only the second touches the door.
  seats = [front(:ada, :truant, 500), back(:ben, :pupil, 698), back(:cleo, :pupil, 610)]
  expect played(plain_class(seats, [600, 250], 830), [1]).owners == [2, none, 0]
  expect played(plain_class(seats, [600, 250], 890), [1]).owners == [0, 1, 2]
}

test "a move needs another hook" { expect small_class().after_move(each(-1, 0, 5)) is none }

test "from any position in any lesson, each hook does what it does in the plain model" {
  room = lessons.all[each(0..lessons.all.size)].room
  try_every_move(room, (stop, hook, next) => {
    expect (stop.class.outcome() == :won) == stop.position.is_won()
    expect (stop.class.outcome() == :teacher_left) == stop.position.is_lost()
    expect next.map(position_of) == stop.position.after(room, hook)
  })
}

fn position_of(class: Class) -> model.Position {
  held = List.filled_by(class.owners.size, seat => {
    class.owners.find(some(seat)).map(shadow => class.room.seats[shadow].role)
  })

  model.Position { lamp: class.lamp, held }
}
