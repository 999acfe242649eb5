// Shadows Skip Class, a puzzle about a classroom lamp. README.md has a map of the files.
import icons { Icon }
import ./chalkboard { Chalkboard }
import ./classroom { Caption, Classroom }
import ./ending { Ending }
import ./timetable { Timetable }

type Sheet = timetable

var open_sheet: Sheet? = none

view Page() {
  <div class="school dark">
    <header>
      <h1>"Shadows Skip Class"</h1>
      <button class="ghost" aria-label="Timetable" on.click={@open_sheet = :timetable}>
        <Icon name={icons.calendar_days}/>
        <span class="wide-only">"Timetable"</span>
      </button>
    </header>
    <main>
      <div class="stage">
        <Classroom/>
        <Caption/>
        <Ending on.timetable={@open_sheet = :timetable}/>
      </div>
      <Chalkboard/>
    </main>
    if @open_sheet == :timetable { <Timetable on.close={@open_sheet = none}/> }
  </div>
}
