// The dialog in which to choose a lesson. All of them are open from the start.
import widgets/dialog
import ./game
import ./lessons { days, per_day }
import ./progress
import ./stars { StarRow }

pub view Timetable(on.close) {
  <dialog.Dialog class="timetable" aria-label="Timetable" on.close={on.close()}>
    <header>
      <h2>"Timetable"</h2>
      <p>"{progress.total_stars} of {progress.most_stars} stars"</p>
      <button on.click={on.close()}>"Close"</button>
    </header>
    <div class="week">
      for index, day in days key index {
        <section aria-label={day}>
          <h3>{day}</h3>
          for number in index * per_day..(index + 1) * per_day {
            <Period number={number} on.choose={on.close()}/>
          }
        </section>
      }
    </div>
  </dialog.Dialog>
}

view Period(number: Int, on.choose) {
  lesson = lessons.all[number]
  is_open = number == game.lesson_number

  <button
    class="plain period"
    aria-current={is_open}
    autofocus={is_open}
    on.click={
      if not is_open or game.class.outcome() != :playing { game.open_lesson(number) }
      on.choose()
    }
  >
    <b>{lesson.title}</b>
    " "
    <small>"Par {lesson.par}"</small>
    <StarRow count={progress.stars(lesson)}/>
  </button>
}
