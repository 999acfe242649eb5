// Shadows Skip Class, a puzzle about a classroom lamp. README.md has a map of the files.
import ./chalkboard { Chalkboard }
import ./classroom { Caption, Classroom }
import ./ending { Ending }

view Page() {
  <div class="school dark">
    <header><h1>"Shadows Skip Class"</h1></header>
    <main>
      <div class="stage">
        <Classroom/>
        <Caption/>
        <Ending/>
      </div>
      <Chalkboard/>
    </main>
  </div>
}
