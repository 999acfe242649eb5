// Shadows Skip Class, a puzzle about a classroom lamp. README.md has a map of the files.
import ./chalkboard { Chalkboard }
import ./classroom { Classroom }
import ./ending { Ending }
import ./game

view Page() {
  <div class="school dark">
    <header><h1>"Shadows Skip Class"</h1></header>
    <main>
      <div class="stage">
        <Classroom/>
        <p class="caption" role="status">{game.news}</p>
        <Ending/>
      </div>
      <Chalkboard/>
    </main>
  </div>
}
