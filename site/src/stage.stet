// The floor that's being played: its heading, its lobby, and the controls under it.
import icons { Icon }
import ./board
import ./handles { Handles }
import ./layout
import ./ending { Ending }
import ./forecast
import ./lookout
import ./marks
import ./play
import ./progress
import ./scene
import ./words

pub view Stage() {
  <section class="stage">
    <header>
      <hgroup>
        <p class="eyebrow">"Floor {play.floor.number}"</p>
        <h2>{play.floor.name}</h2>
      </hgroup>
      <Score/>
      <p class="story">{play.floor.story}</p>
    </header>
    <div id="room" class="room" tabindex="-1">
      <Room/>
      if play.lobby.is_cleared() and play.reel.is_idle() { <Ending/> }
    </div>
    <Warning/>
    <p class="report" class.jammed={play.line.is_about_jam} role="status">{play.line.text}</p>
    <Controls/>
  </section>
}

view Score() {
  <dl class="score">
    <div>
      <dt>"Pushes"</dt>
      <dd class.over={play.game.now.pushes > play.floor.par}>{play.game.now.pushes}</dd>
    </div>
    <div><dt>"Par"</dt><dd>{play.floor.par}</dd></div>
    <div>
      <dt>"Best"</dt>
      <dd>
        if progress.ledger.best.get(play.floor.number) is some(best) { "{best}" } else { "–" }
      </dd>
    </div>
  </dl>
}

view Room() {
  live foreseen = if play.aimed is some(push) { forecast.of(play.lobby, push) } else { none }
  live picture = if play.reel.beats.first() is some(beat) {
    scene.during(beat, play.reel.progress)
  } else {
    scene.at_rest(play.lobby)
  }

  <svg viewBox={layout.view_box(play.lobby)} role="group" aria-label="The lobby">
    <board.Ground
      doors={play.lobby.doors}
      elevators={play.lobby.elevators}
      on.pick={_ = play.walk_to(value)}
    />
    if @foreseen is some(:smooth(_, _, trails)) { <marks.Tracks trails={trails}/> }
    <board.Pieces lobby={play.lobby} scene={@picture}/>
    if @foreseen is some(foreseen) {
      <marks.Preview doors={play.lobby.doors} foreseen={foreseen}/>
    } else if play.jam is some(jam) {
      <marks.JamLoop doors={play.lobby.doors} jam={jam}/>
    }
    if play.is_calm and not play.lobby.is_cleared() {
      // Each push gets new arrows, so that a double click can't make two when nothing is animated.
      <Handles
        key={play.game.now.pushes}
        lobby={play.lobby}
        on.push={play.make_push(value)}
        hint={play.hint}
        is_muted={play.aimed is not none or play.jam is not none}
        warns={lookout.is_on}
        on.aim={play.aim(value)}
        on.leave={play.stop_aiming(value)}
      />
    }
  </svg>
}

// The row and its status are always there, so the lobby never moves, and a screen reader hears the
// notice just when its wording changes.
view Warning() {
  live risk = if lookout.is_on and play.aimed is some(push) {
    forecast.risk_of(play.lobby, push)
  } else {
    none
  }

  <div class="way-out" tabindex="-1">
    if @risk is some(risk) and risk == :every_push_jams_after {
      <p class="foresight">{words.risk_report(risk)}</p>
    }
    <p class="notice" role="status">
      if lookout.notice is some(notice) { {words.dead_end_report(notice)} }
    </p>
    if lookout.offers_way_back {
      <button on.click={play.go_back()}><Icon name={icons.rewind}/>"Way back"</button>
    }
  </div>
}

view Controls() {
  <div class="controls">
    <button disabled={not play.game.can_undo()} on.click={play.undo()}>
      <Icon name={icons.undo_2}/>"Undo"
    </button>
    <button disabled={not play.game.can_redo()} on.click={play.redo()}>
      <Icon name={icons.redo_2}/>"Redo"
    </button>
    <button disabled={not play.game.can_restart()} on.click={play.restart()}>
      <Icon name={icons.rotate_ccw}/>"Restart"
    </button>
    <button disabled={play.lobby.is_cleared()} on.click={play.ask_for_hint()}>
      <Icon name={icons.concierge_bell}/>"Hint"
    </button>
  </div>
}
