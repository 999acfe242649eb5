// The card that covers the hooks once a puzzle is won or lost.
import ./game
import ./motion
import ./presses
import ./record
import ./stars { StarRow }

pub view Ending(on.timetable) {
  if motion.is_replaying { return }
  match game.class.outcome() {
    :playing => return
    :won => <Won on.timetable={on.timetable()}/>
    :teacher_left => <Caught/>
  }
}

// The card can come up under the very press that ended the game. So at first it's deaf to the
// pointer, or the rest of that tap or double click would press one of its buttons.
view Card(children: view(), is_caught: Bool = false) {
  var is_settling = true

  task settle {
    await sleep(presses.double_press_time)
    @is_settling = false
  }

  <section aria-label="Result" class.caught={is_caught} class.settling={@is_settling}>
    children()
  </section>
}

view Won(on.timetable) {
  is_homework = game.puzzle_id is :at_home(_)

  <Card>
    <div class="stars"><StarRow count={record.stars_for(game.tally.moves, game.puzzle.par)}/></div>
    <h2>
      if is_homework or game.next_id is not none { "Class dismissed!" } else { "School’s out!" }
    </h2>
    <p>"You took {game.tally.moves.with_noun("move", "moves")}, and par is {game.puzzle.par}."</p>
    <footer>
      <button on.click={game.restart()}>"Play again"</button>
      if game.next_id is some(next) {
        <button class="primary" autofocus on.click={game.open(next)}>
          if is_homework { "Next room" } else { "Next lesson" }
        </button>
      } else {
        <button class="primary" autofocus on.click={on.timetable()}>
          if is_homework { "See your homework" } else { "See your week" }
        </button>
      }
    </footer>
  </Card>
}

view Caught() {
  <Card is_caught={true}>
    <h2>"Caught!"</h2>
    <p>"Ms Owl’s shadow got out, and she noticed."</p>
    <footer>
      <button on.click={game.restart()}>"Start over"</button>
      <button class="primary" autofocus on.click={game.take_back()}>"Take that move back"</button>
    </footer>
  </Card>
}
