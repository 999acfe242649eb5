// The card that covers the hooks once a lesson is won or lost.
import ./game
import ./motion

pub view Ending() {
  if motion.is_replaying { return }
  match game.class.outcome() {
    :playing => return
    :won => <Won/>
    :teacher_left => <Caught/>
  }
}

view Won() {
  <section aria-label="Result">
    <h2>"Class dismissed!"</h2>
    <p>"You took {game.class.moves.with_noun("move", "moves")}, and par is {game.lesson.par}."</p>
    <footer>
      <button on.click={game.restart()}>"Play again"</button>
      if game.has_next_lesson {
        <button class="primary" autofocus on.click={game.open_lesson(game.lesson_number + 1)}>
          "Next lesson"
        </button>
      }
    </footer>
  </section>
}

view Caught() {
  <section class="caught" aria-label="Result">
    <h2>"Caught!"</h2>
    <p>"Ms Owl’s shadow got out, and she noticed."</p>
    <footer>
      <button on.click={game.restart()}>"Start over"</button>
      <button class="primary" autofocus on.click={game.take_back()}>"Take that move back"</button>
    </footer>
  </section>
}
