// Which homework room is meant: by a link, by the date, or after a win. rooms.stet has the rooms.
import time { Date }

pub table RoomSet | title: Str {
  easy            | "Easy"
  medium          | "Medium"
  hard            | "Hard"
}

pub const per_set = 100

pub type Number = Int where 1 <= it <= per_set

pub data Homework { set: RoomSet, number: Number }

pub fn RoomSet.homework(self) -> List<Homework> {
  List.filled_by(per_set, i => Homework { set: self, number: i + 1 })
}

pub fn Homework.title(self) -> Text { "{@set.title} {@number}" }

// What a link has after "?homework=", as in "hard-37".
pub fn Homework.link_name(self) -> Text { "{@set.name}-{@number}" }

pub fn Homework.from_link_name(name: Str) -> Homework? {
  // A room's own name leads to it, and no other text leads anywhere.
  claim every homework: Homework { (result == homework) == (name == homework.link_name()) }

  (word, digits) = name.cut('-')
  number = try Number.of(try (try digits).to_int())
  homework = Homework { set: try RoomSet.from_name(word), number }
  if homework.link_name() == name { homework } else { none }
}

const first_day = Date { year: 2027, month: 1, day: 1 }

pub fn number_on(day: Date) -> Number {
  claim (day.day_number() - first_day.day_number() - (result - 1)) % per_set == 0

  (Int(day.day_number()) - first_day.day_number()).floor_mod(per_set) + 1
}

// How many rooms on `to` is from `from`, going round from 100 to 1.
spec fn steps(from: Int, to: Int) -> Int {
  if to >= from { to - from } else { to - from + per_set }
}

// The next room of this set whose number isn't among those that are won.
pub fn Homework.next_to_win(self, won: [Int]) -> Homework? {
  claim if result is some(next) {
    next.set == @set and next.number != @number and not won.has(next.number)
  }

  // No room that's still to be won is passed over.
  claim every number in 1..=per_set {
    if number != @number and not won.has(number) {
      result is some(next) and steps(@number, next.number) <= steps(@number, number)
    }
  }

  for number in @number + 1..=per_set {
    if not won.has(number) { return Homework { set: @set, number } }
  }

  for number in 1..@number {
    if not won.has(number) { return Homework { set: @set, number } }
  }

  none
}
