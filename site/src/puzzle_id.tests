test "each lesson and each room is found again by its title, and nothing else is" {
  for it in lessons.all + rooms.all { expect PuzzleId.titled(it.title)?.puzzle() == it }
  for title in ["", "Latin", "Hard 101", "hard 7"] { expect PuzzleId.titled(title) is none }
}
