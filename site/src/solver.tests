import ./helpers { back, every_stop, front, plain_class, played }
import ./lessons
import ./model
import ./room { Room }
import ./rooms

// Ada's and Ben's shadows overlap from the third hook, and only Ben's seat reaches the door.
fn relay() -> Class {
  plain_class([front(:ada, :truant, 500), back(:ben, :pupil, 700)], [600, 200, 260], 850)
}

test "the route passes the truant along before it opens the way out" {
  expect shortest_route(relay()) == [2, 1]
}

test "there's no route once the only seat that reaches the door has lost its shadow" {
  expect shortest_route(played(relay(), [1])) is none
}

test "a game that's won needs no more moves" {
  expect shortest_route(played(relay(), [2, 1])) == []
}

// Tries every sequence of moves, with no memory of where it has been.
fn can_win_within(class: Class, hangs: Int) -> Bool {
  if class.outcome() == :won { return true }
  if hangs == 0 { return false }
  for hook in 0..class.room.hooks.size {
    if class.after_move(hook) is some(next) and can_win_within(next, hangs - 1) { return true }
  }

  false
}

// Places are drawn from a narrow band, so that shadows often meet each other and the door.
type Place = Int where 0 <= it <= 16

test "a route wins, and trying everything finds none that's shorter" (
  desks: [Place; 5],
  hooks: [Place; 3],
  door: Place,
) {
  xs = desks.map(place => 350 + place * 20)
  seats = [
    front(:ada, :truant, xs[0]),
    back(:ben, :pupil, xs[1]),
    front(:cleo, :pupil, xs[2]),
    back(:dev, :truant, xs[3]),
    back(:ms_owl, :teacher, xs[4]),
  ]
  class = plain_class(seats, hooks.map(place => 180 + place * 40), 500 + door * 20)
  match shortest_route(class) {
    some(route) => {
      expect played(class, route).outcome() == :won
      expect not can_win_within(class, route.size - 1)
    }
    none => expect not can_win_within(class, 6)
  }
}

fn expect_right_from_anywhere(room: Room) {
  fewest = model.hangs_to_win(room)
  for stop in every_stop(room) {
    route = shortest_route(stop.class)
    expect route?.size == fewest.get(stop.position)
    if route is some(hooks) { expect played(stop.class, hooks).outcome() == :won }
  }
}

test "from any position in any lesson, a route is found just when there's a win, and is shortest" {
  expect_right_from_anywhere(lessons.all[each(0..lessons.all.size)].room)
}

test "the same goes for any position in any homework room" {
  set_time_limit(120s)
  for it in rooms.all.chunks(10).list()[each(0..30)] { expect_right_from_anywhere(it.room) }
}
