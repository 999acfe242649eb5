test "each lesson and each room is found again by its title, and nothing else is" {
  for it in lessons.all + rooms.all { expect Puzzle.titled(it.title)?.lesson() == it }
  for title in ["", "Latin", "Hard 101", "hard 7"] { expect Puzzle.titled(title) is none }
}
