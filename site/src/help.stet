// The dialog that explains the game.
import widgets/dialog
import widgets/shortcuts
import ./keys

pub view Help(on.close) {
  <dialog.Dialog class="help" aria-label="How to play" on.close={on.close()}>
    <header>
      <h2>"How to play"</h2>
      <button on.click={on.close()}>"Close"</button>
    </header>
    <p>"Get every shadow with a gold star out of the door, and keep Ms Owl’s inside."</p>
    <ol>
      <li>
        <b>"Hang the lamp on another hook. "</b>
        "Every shadow shifts and changes size, and those of the desks nearest the lamp change most."
      </li>
      <li>
        <b>"A shadow that touches the door slips out. "</b>
        "It never comes back, and its desk can’t get another."
      </li>
      <li>
        <b>"Then two shadows that overlap swap owners, "</b>
        "unless a third overlaps either of them. From then on, each falls from its new owner’s desk."
      </li>
    </ol>
    <p>
      "Looking is free: point at a hook, or drag the lamp to it, to see what would happen there. "
      "A move is free if no shadow slips out and no pair swaps, unless that would let you beat par. "
      "Win in par for three stars, or within two moves of par for two."
    </p>
    <h3>"Homework"</h3>
    <p>
      "Under the week, the timetable has three sets of a hundred rooms, each with its own stars. "
      "Today’s homework picks one from each set, and Copy link lets you send a room to a friend."
    </p>
    <h3>"Keys"</h3>
    <p>"Press a hook’s number to hang the lamp on it, or Tab to it to look first."</p>
    <shortcuts.Sheet commands={keys.named_commands}/>
  </dialog.Dialog>
}
