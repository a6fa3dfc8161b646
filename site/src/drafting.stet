// The drawing board, where the player designs the thirteenth floor.
import icons { Icon }
import widgets/tooltips
import ./draft { Verdict }
import ./floors
import ./lift
import ./links
import ./plan { Mark }
import ./sheet { Sheet, Stamp }
import ./words

// A door is turned by stamping it again, so each kind needs only one tool.
const tools: List<Mark> =
  plan.marks.filter(mark => mark is not :door(_, :east | :south | :west)) + [:blank]

pub view DrawingBoard() {
  var tool = Mark.door(:two, :north)
  var verdict = Verdict.pending

  task inspect {
    restart on draft.design

    @verdict = :pending
    @verdict = await draft.inspect(draft.design, draft.own_story)
  }

  <section class="drafting">
    <header>
      <p class="eyebrow">"Floor {floors.missing}"</p>
      <h2>"The Drawing Board"</h2>
      <p class="story">
        "The architect left this floor out, so it's yours. Choose a piece, and then a place for it. Choose a door's place again to turn it."
      </p>
    </header>
    <div class="tools" role="group" aria-label="Pieces">
      for i, mark in tools key i {
        <button
          class="plain tool"
          aria-label={words.mark_name(mark)}
          data-tip={words.mark_name(mark)}
          aria-pressed={mark == @tool}
          on.click={@tool = mark}
        >
          if mark == :blank { <Icon name={icons.eraser}/> } else { <Stamp mark={mark}/> }
        </button>
      }
    </div>
    <div class="paper" tabindex="-1">
      <Sheet design={draft.design} tool={@tool} on.pick={draft.stamp(value, @tool)}/>
    </div>
    // A toast could cover a button, so this line tells of a copied link too.
    <p class="report" role="status">
      if links.just_copied == draft.design {
        "The link is copied. Whoever opens it can play this floor."
      } else {
        {describe(@verdict)}
      }
    </p>
    <div class="controls">
      <button disabled={not draft.can_undo} on.click={draft.undo()}>
        <Icon name={icons.undo_2}/>"Undo"
      </button>
      <button disabled={not draft.can_redo} on.click={draft.redo()}>
        <Icon name={icons.redo_2}/>"Redo"
      </button>
      <button disabled={draft.design.marks.is_empty()} on.click={draft.clear()}>
        <Icon name={icons.trash_2}/>"Clear"
      </button>
      <button disabled={@verdict is not :sound(_)} on.click={links.share(draft.design)}>
        <Icon name={icons.link}/>"Copy link"
      </button>
      <button
        class="primary"
        disabled={@verdict is not :sound(_)}
        on.click={if @verdict is :sound(floor) { lift.go_to_own_design(floor) }}
      >
        <Icon name={icons.play}/>"Play"
      </button>
    </div>
    <tooltips.Tooltips/>
  </section>
}

fn describe(verdict: Verdict) -> Text {
  match verdict {
    :pending => "The concierge is trying it out…"
    :lacks(:door) => "Start with a door. The floor comes with it."
    :lacks(:bellhop) => "It needs a bellhop."
    :lacks(:load) => "It needs a guest or a suitcase."
    :lacks(:elevator(party)) => "It needs {words.guest_name(party)}'s elevator."
    :hopeless => "This can't be cleared, whatever the bellhop does."
    :too_hard => "The concierge couldn't find a way to clear this. Try something simpler."
    :sound(floor) => "This can be cleared, and its par is {floor.par}."
  }
}
