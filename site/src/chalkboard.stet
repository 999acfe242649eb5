// The board beside the classroom, which has the puzzle's title, the score so far and the buttons.
import icons { Icon }
import ./game
import ./homework { per_set }
import ./lessons
import ./progress
import ./report
import ./share { CopyLink }

pub view Chalkboard() {
  top_line = match game.puzzle_id {
    :in_week(number) =>
      "{lessons.days[number / lessons.per_day]} · Lesson {number + 1} of {lessons.all.size}"
    :at_home(homework) => "Homework · Room {homework.number} of {per_set}"
  }

  <aside>
    <header>
      <hgroup>
        <p>{top_line}</p>
        <h2>{game.puzzle.title}</h2>
      </hgroup>
      // With this key, one room's link is never left showing in the next.
      if game.puzzle_id is :at_home(_) { <CopyLink key={game.puzzle.title}/> }
    </header>
    <p class="note">{game.puzzle.note}</p>
    <dl>
      <div><dt>"Moves"</dt><dd>"{game.tally.moves}"</dd></div>
      <div><dt>"Par"</dt><dd>"{game.puzzle.par}"</dd></div>
      <div>
        <dt>"Your best"</dt><dd>{progress.best(game.puzzle).map(it => "{it}") else "–"}</dd>
      </div>
    </dl>
    <Register/>
    <Legend/>
    <div class="buttons">
      <button class="chalked" id="undo" disabled={not game.can_undo} on.click={take_back()}>
        <Icon name={icons.undo_2}/>
        "Undo"
      </button>
      <button class="chalked" disabled={not game.can_restart} on.click={game.restart()}>
        <Icon name={icons.rotate_ccw}/>
        "Restart"
      </button>
      <button class="chalked" disabled={not game.can_hint} on.click={game.give_hint()}>
        <Icon name={icons.lightbulb}/>
        "Hint"
      </button>
    </div>
  </aside>
}

// A result card that comes back would take the focus, and one more Enter would leave the puzzle.
fn take_back() {
  game.take_back()
  Window.focus("undo")
}

// The marked shadows, and where each of them is.
view Register() {
  <ul aria-label="Register">
    for shadow, seat in game.class.room.seats key shadow {
      if seat.role == :pupil { continue }
      is_truant = seat.role == :truant
      is_out = game.class.owners[shadow] is none
      <li class.truant={is_truant} class.out={is_out}>
        <span class="mark">
          <Icon name={if is_truant { icons.star } else { icons.graduation_cap }}/>
        </span>
        <div>
          <b>
            if is_truant { "Free {seat.person.title}’s shadow" } else { "Keep Ms Owl’s inside" }
          </b>
          " "
          <small>"It’s {report.whereabouts(game.class, shadow)}."</small>
        </div>
      </li>
    }
  </ul>
}

// The signs that appear on the wall while the lamp is held up to a hook.
view Legend() {
  <div class="legend">
    <span><i class="swap"><Icon name={icons.arrow_right_left}/></i>"Will swap"</span>
    <span><i class="crowd"><Icon name={icons.x}/></i>"Too crowded"</span>
    <span><i class="exit"><Icon name={icons.arrow_up}/></i>"Will slip out"</span>
    <span><i class="teacher-out" aria-hidden="true">"!"</i>"Teacher out"</span>
  </div>
}
