// The card that covers the hooks once a lesson is won or lost.
import ./game
import ./motion
import ./record
import ./stars { StarRow }

pub view Ending(on.timetable) {
  if motion.is_replaying { return }
  match game.class.outcome() {
    :playing => return
    :won => <Won on.timetable={on.timetable()}/>
    :teacher_left => <Caught/>
  }
}

view Won(on.timetable) {
  <section aria-label="Result">
    <div class="stars"><StarRow count={record.stars_for(game.class.moves, game.lesson.par)}/></div>
    <h2>
      if game.has_next_lesson { "Class dismissed!" } else { "School’s out!" }
    </h2>
    <p>"You took {game.class.moves.with_noun("move", "moves")}, and par is {game.lesson.par}."</p>
    <footer>
      <button on.click={game.restart()}>"Play again"</button>
      if game.has_next_lesson {
        <button class="primary" autofocus on.click={game.open_lesson(game.lesson_number + 1)}>
          "Next lesson"
        </button>
      } else {
        <button class="primary" autofocus on.click={on.timetable()}>"See your week"</button>
      }
    </footer>
  </section>
}

view Caught() {
  <section class="caught" aria-label="Result">
    <h2>"Caught!"</h2>
    <p>"Ms Owl’s shadow got out, and she noticed."</p>
    <footer>
      <button on.click={game.restart()}>"Start over"</button>
      <button class="primary" autofocus on.click={game.take_back()}>"Take that move back"</button>
    </footer>
  </section>
}
