// The page's address, which is a link to the room that's open.
import router
import ./game
import ./homework { Homework }
import ./progress
import ./puzzle_id { PuzzleId }

pub fn first_id() -> PuzzleId {
  PuzzleId.on_arrival(router.query("homework"), progress.last_opened())
}

pub fn is_broken() -> Bool {
  router.query("homework") is some(name) and Homework.from_link_name(name) is none
}

// The address is replaced, so that Back still leaves the game.
task follow_game {
  restart on game.puzzle_id, router.url

  (path, query) = router.url.cut('?')
  if game.puzzle_id is :at_home(homework) {
    name = homework.link_name()
    if query != "homework={name}" { router.replace("?homework={name}") }
  } else if router.query("homework") is not none {
    // Going to just "?" would leave that in the address bar. A path such as "//" can't be gone to.
    router.replace(Href.on_this_site(path) else "?")
  }
}
