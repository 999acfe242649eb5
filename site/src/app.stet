// Shadows Skip Class, a puzzle about a classroom lamp. README.md has a map of the files.
import icons { Icon }
import ./art/paint { CanvasLettering, Lettering }
import ./chalkboard { Chalkboard }
import ./classroom { Caption, Classroom }
import ./ending { Ending }
import ./help { Help }
import ./keys
import ./progress
import ./record { Record }
import ./share { BrowserCopier, Copier }
import ./sound { Speaker, WebAudio }
import ./tally { Tally }
import ./timetable { Timetable }

// A handler notes a win only once it has found a game to be won, in just that many moves. That
// it's the game on the screen, and goes under the right title, is only tested.
claim before Record.note_win(_, _, moves) {
  any Tally.outcome(tally) returned outcome { outcome == :won and tally.moves == moves }
}

// No tune starts except by way of sound.play, which minds the sound button.
claim never uses Speaker.play except [sound.play]
claim never uses sound.start_tune except [sound.play]

with Copier = BrowserCopier {}
with Lettering = CanvasLettering {}
with Speaker = WebAudio {}

type Sheet = timetable | help

var open_sheet: Sheet? = none

view Page() {
  <div class="school dark" on.keydown={keys.press(event)}>
    <header>
      <h1>"Shadows Skip Class"</h1>
      <button class="ghost" aria-label="Timetable" on.click={@open_sheet = :timetable}>
        <Icon name={icons.calendar_days}/>
        <span class="wide-only">"Timetable"</span>
      </button>
      <button class="ghost" aria-label="How to play" on.click={@open_sheet = :help}>
        <Icon name={icons.circle_question_mark}/>
        <span class="wide-only">"How to play"</span>
      </button>
      <button class="ghost" aria-label="Sound" aria-pressed={sound.is_on} on.click={sound.toggle()}>
        <Icon name={if sound.is_on { icons.volume_2 } else { icons.volume_x }}/>
      </button>
    </header>
    <main>
      <div class="stage">
        <Classroom/>
        <Caption/>
        <Ending on.timetable={@open_sheet = :timetable}/>
      </div>
      <Chalkboard/>
    </main>
    if @open_sheet == :timetable { <Timetable on.close={@open_sheet = none}/> }
    if @open_sheet == :help { <Help on.close={@open_sheet = none}/> }
  </div>
}
