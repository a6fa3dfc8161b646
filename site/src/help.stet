// How to play. Its pictures are drawn from real lobbies by the real rules, so they can't go stale.
import icons { Icon }
import widgets/dialog
import widgets/shortcuts
import ./board
import ./forecast
import ./keys
import ./layout
import ./marks
import ./plan
import ./reach { Push }
import ./scene

pub view Help(on.close) {
  <dialog.Dialog class="help" aria-label="How to play" on.close={on.close()}>
    <header>
      <h2>"How to play"</h2>
      <button class="icon" aria-label="Close" on.click={on.close()}><Icon name={icons.x}/></button>
    </header>
    <p>
      "You're the bellhop. Get each guest and suitcase to the elevator of the same color, in as few pushes as you can. Walking is free. Pushing the same door straight back counts as an Undo, if that puts everything where it was."
    </p>
    <div class="lessons">
      <Lesson title="Push" drawing={"@ S\n ┼\n. 1"}>
        "A push turns a door a quarter turn, with everything on its round carpet. Whoever ends the push on their own elevator goes up."
      </Lesson>
      <Lesson title="Strike" drawing={"@ . . .\n │   ─\n. . . J"}>
        "Where a wing lands on a brass stud, it strikes any wing that stood there before the push. That door turns too, the opposite way, and only once."
      </Lesson>
      <Lesson title="Jam" drawing={"@ . . .\n ┼   ┼\n. . . .\n   ┼\n  . ."}>
        "If the strikes would drive one door both ways, nothing moves, and the loop to blame is marked in red. A jam costs no push."
      </Lesson>
    </div>
    <p>
      "Point at an arrow, or Tab to it, to see what it would do. Doors turn in the order that they're struck, or alphabetically if one strikes several."
    </p>
    <p>
      "A red arrow that ends at a bar would jam, and a preview tells you if every push would jam afterward. If the concierge sees that a floor can't be cleared any more, he says that it's a dead end. Way back then undoes your pushes to the last point that he can clear it from. It's also offered when a hint finds no way, and costs no stars."
    </p>
    <p>
      "If you'd rather not be told, turn off Warnings, the shield beside Sound. A hint still offers Way back."
    </p>
    <div class="wide-only"><shortcuts.Sheet class="keys" commands={keys.commands}/></div>
  </dialog.Dialog>
}

// Each picture shows the bellhop about to push east.
view Lesson(title: Str, drawing: Str, children: view()) {
  lobby = plan.read(drawing) else panic("a lesson is of a lobby")
  foreseen = forecast.of(lobby, Push { from: lobby.bellhop, heading: :east })
    else panic("there's a wing to his east")

  <section>
    <svg viewBox={layout.view_box(lobby)} aria-hidden="true">
      <board.Ground doors={lobby.doors} elevators={lobby.elevators}/>
      if foreseen is :smooth(_, _, trails) { <marks.Tracks trails={trails}/> }
      <board.Pieces lobby={lobby} scene={scene.at_rest(lobby)}/>
      <marks.Preview doors={lobby.doors} foreseen={foreseen}/>
    </svg>
    <h3>{title}</h3>
    <p>children()</p>
  </section>
}
