// The dialog in which to choose a lesson or a homework room. All of them are open from the start.
import time
import widgets/dialog
import widgets/tabs
import ./game
import ./homework { Homework, RoomSet, number_on, per_set }
import ./lessons { days, per_day }
import ./progress
import ./puzzle_id { PuzzleId }
import ./stars { StarRow }

pub view Timetable(on.close) {
  <dialog.Dialog class="timetable" aria-label="Timetable" on.close={on.close()}>
    <header class="top">
      <h2>"Timetable"</h2>
      <button on.click={on.close()}>"Close"</button>
    </header>
    <Week on.choose={on.close()}/>
    <HomeworkPart on.choose={on.close()}/>
  </dialog.Dialog>
}

view Week(on.choose) {
  <header>
    <h3>"The week"</h3>
    <p>"{progress.total_stars} of {progress.most_stars} stars"</p>
  </header>
  <div class="week">
    for index, day in days key index {
      <section aria-label={day}>
        <h4>{day}</h4>
        for number in index * per_day..(index + 1) * per_day {
          <Period puzzle_id={:in_week(number)} on.choose={on.choose()}/>
        }
      </section>
    }
  </div>
}

view Period(puzzle_id: PuzzleId, on.choose) {
  puzzle = puzzle_id.puzzle()
  is_open = puzzle_id == game.puzzle_id

  <button
    class="plain period"
    aria-current={is_open}
    autofocus={is_open and puzzle_id is :in_week(_)}
    on.click={
      game.choose(puzzle_id)
      on.choose()
    }
  >
    <b>{puzzle.title}</b>
    " "
    <small>"Par {puzzle.par}"</small>
    <StarRow count={progress.stars(puzzle)}/>
  </button>
}

view HomeworkPart(on.choose) {
  var shown_set = game.puzzle_id.homework()?.set else RoomSet.easy

  // From a room, the timetable opens at that room's set.
  task go_to_set {
    if game.puzzle_id is :in_week(_) { return }
    Window.focus_match("#homework [role=tab]", Int(@shown_set))
    Window.scroll_to("homework")
  }

  <section id="homework" aria-label="Homework">
    <h3>"Homework"</h3>
    <Today on.choose={on.choose()}/>
    <tabs.Tabs
      id="sets"
      aria-label="Sets"
      items={RoomSet.all}
      selected={@shown_set}
      on.select={@shown_set = value}
    >
      view label(set) {
        <b>{set.title}</b>
        " "
        <small class="total">"{progress.stars_in(set)} of {3 * per_set} stars"</small>
      }
    </tabs.Tabs>
    <tabs.Panel id="sets">
      <div class="rooms">
        for homework in @shown_set.homework() key homework.number {
          <RoomButton homework={homework} on.choose={on.choose()}/>
        }
      </div>
    </tabs.Panel>
  </section>
}

view Today(on.choose) {
  // This is the player's own date, as it was when the timetable opened.
  var day = time.date(Clock.now() + 1m * Window.utc_offset_minutes())

  <section class="today" aria-label="Today’s homework">
    <h4>"Today’s homework"</h4>
    for set in RoomSet.all {
      homework = Homework { set, number: number_on(@day) }
      <Period puzzle_id={:at_home(homework)} on.choose={on.choose()}/>
    }
  </section>
}

view RoomButton(homework: Homework, on.choose) {
  puzzle_id = PuzzleId.at_home(homework)

  <button
    class="plain room"
    id="room-{homework.number}"
    aria-current={puzzle_id == game.puzzle_id}
    on.keydown={move_focus(homework.number, event)}
    on.click={
      game.choose(puzzle_id)
      on.choose()
    }
  >
    <b><span class="sr-only">"{homework.set.title} "</span>"{homework.number}"</b>
    " "
    <StarRow count={progress.stars(puzzle_id.puzzle())}/>
  </button>
}

// Tab stops at every room, and the arrows, Home and End are quicker ways round the hundred.
fn move_focus(from: Int, event: KeyEvent) {
  if event.alt or event.ctrl or event.meta { return }

  // This is as timetable.css has it.
  columns = if Window.matches_media("(max-width: 760px)") { 5 } else { 10 }
  to = match event.key {
    "ArrowLeft" => from - 1
    "ArrowRight" => from + 1
    "ArrowUp" => from - columns
    "ArrowDown" => from + columns
    "Home" => 1
    "End" => per_set
    else => return
  }

  event.prevent_default()
  if 1 <= to <= per_set { Window.focus("room-{to}") }
}
