fn span(left: Int, right: Int) -> Span? { Span { left, right } }

fn partners(wall: [Span?]) -> List<Int?> { List.filled_by(wall.size, i => partner(wall, i)) }

fn crowded(wall: [Span?]) -> List<Bool> { List.filled_by(wall.size, i => is_crowded(wall, i)) }

test "two pairs can swap at once, beside a shadow that's alone" {
  wall = [span(0, 10), span(40, 50), span(20, 30), span(45, 60), span(5, 15)]
  expect partners(wall) == [4, 3, none, 1, 0]
  expect not crowded(wall).has(true)
}

test "nobody in a chain of three swaps, though its ends overlap only one other" {
  wall = [span(0, 10), span(8, 20), span(18, 30), span(50, 60)]
  expect partners(wall) == [none, none, none, none]
  expect crowded(wall) == [true, true, true, false]
}

test "a shadow that has left is no third" {
  expect partners([span(0, 10), span(8, 20), none]) == [1, 0, none]
}

test "shadows that only meet at an end neither swap nor spoil a swap" {
  expect partners([span(0, 10), span(10, 20), span(15, 30)]) == [none, 2, 1]
}

test "shadows in just the same place swap" { expect partners([span(0, 10), span(0, 10)]) == [1, 0] }
