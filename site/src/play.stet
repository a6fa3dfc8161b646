// The game that's being played, and everything that the player can do to it.
import ./chain { Jam }
import ./cloakroom
import ./concierge
import ./floors { Floor }
import ./grid { Cell, Heading }
import ./progress
import ./reach { Push }
import ./reel { Beat, Reel, beats_of }
import ./sound
import ./way_back
import ./whereabouts
import ./words

pub var floor = whereabouts.numbered_floor()
pub var game = cloakroom.collect(@floor)

// This goes up whenever the position changes by more than a walk.
pub var changes = 0

// What the last move did, in words.
var report = ""

// What the concierge said. It stays good while the bellhop only walks.
var advice = ""

const thinking = "The concierge is thinking…"

pub live caption: Text = if not @report.is_empty() {
  @report
} else if go_back.running {
  thinking
} else {
  @advice
}

// The jam that the last push ran into, which stays marked until the next move.
pub var jam: Jam? = none

// The concierge may have spoken since.
pub live is_reporting_jam = @jam is not none and not @report.is_empty()

// The push whose arrow has the pointer or the focus.
pub var aimed: Push? = none

// The next push of a shortest solution, once it has been asked for.
pub var hint: Push? = none

// A hint has found no way from this position.
pub var is_stumped = false

pub var reel = Reel()

pub live lobby = @game.now.lobby

// The doors are still, though the bellhop may be walking.
pub live is_calm = @reel.is_only_walking()

// The proofs stop at these vars, so each page test checks after every event that they're in step.
tested claim if @jam is some(jam) { chain.react(@lobby.doors, jam.one[0]) == :jam(jam) }
tested claim if @hint is some(push) { reach.pushes(@lobby).has(push) }
tested claim if @lobby.is_cleared() { @game.now.pushes >= @floor.par }
tested claim @game.start.lobby == @floor.lobby()

// A floor is only played once the concierge has cleared it, and walking spoils nothing.
tested claim if @is_stumped { @game.now.pushes > 0 }

task animate {
  run while not @reel.is_idle()

  var last_frame = await Window.next_frame()
  loop {
    now = await Window.next_frame()

    // A frame that takes no time would leave a beat at its start, to be sounded again.
    if now == last_frame { continue }
    if @reel.progress == 0.0 and @reel.beats.first() is some(beat) { sound.play(beat.motion) }

    // A hidden tab gets no frames, so a long gap counts as a short one.
    @reel.advance(min(now - last_frame, 50.0))
    last_frame = now
  }
}

pub fn open(chosen: Floor) {
  @floor = chosen
  @game = cloakroom.collect(chosen)
  leave()
}

// The lobby that's on screen stays as it is, whatever another tab has saved, unless it's cleared.
pub fn reopen() {
  if @lobby.is_cleared() { restart() }
  settle()
}

// Only a move saves the game, so that of two tabs on one floor, the last to move is kept.
fn save() { cloakroom.keep(@floor, @game) }

pub fn go(heading: Heading) { show(make_move(heading)) }

// Returns the beats that show it.
fn make_move(heading: Heading) -> List<Beat> {
  before = copy @lobby
  outcome = @game.go(heading)
  if outcome == :stayed { return [] }
  if outcome is :walked | :pushed(_) | :took_back(_) { save() }
  if @lobby.is_cleared() and @floor.number != floors.missing {
    progress.record(@floor.number, @game.now.pushes)
  }

  @aimed = none
  @jam = if outcome is :jammed(found) { found } else { none }
  if outcome is :pushed(_) | :took_back(_) { leave_position() }
  @report = words.outcome_report(outcome, before, @lobby)
  beats_of(before, heading, outcome)
}

// With reduced motion the beats take no time, so only the last is heard.
fn show(take beats: List<Beat>) {
  sound.wake()
  if not Window.matches_media("(prefers-reduced-motion: reduce)") {
    @reel.add(beats)
  } else if beats.last() is some(beat) {
    sound.play(beat.motion)
  }
}

// Returns false if he can't get there.
pub fn walk_to(cell: Cell) -> Bool {
  // While doors are turning, the click was aimed at a lobby that's already out of date.
  if @lobby.is_cleared() or not @is_calm { return false }
  walk = reach.walks(@lobby).get(cell) else {
    @jam = none
    @report = "The bellhop can't walk there from here."
    return false
  }

  var beats = List<Beat>()
  for heading in walk { beats.append(make_move(heading)) }
  show(beats)
  true
}

pub fn make_push(push: Push) {
  if walk_to(push.from) { go(push.heading) }
}

pub fn aim(push: Push) { @aimed = push }

// The focus can leave one arrow after the pointer has come to another, so this names the push.
pub fn stop_aiming(push: Push) {
  if @aimed == push { @aimed = none }
}

pub action ask_for_hint() {
  skip if running

  if @lobby.is_cleared() { return }
  advise(thinking)
  answer = await concierge.hint_for(@game)
  @hint = if answer is some(:route(route)) { route.first() } else { none }
  if answer is not some(:route(_)) { @is_stumped = true }
  advise(words.hint_report(answer, @lobby))
}

fn advise(said: Str) {
  @advice = said
  @report = ""
}

fn drop_hint() {
  ask_for_hint.stop()
  @hint = none
  @advice = ""
}

pub fn undo() {
  if not @game.can_undo() { return }
  @game.undo()
  save()
  leave()
}

pub fn redo() {
  if not @game.can_redo() { return }
  @game.redo()
  save()
  leave()
}

pub fn restart() {
  if not @game.can_restart() { return }
  @game.restart()
  save()
  leave()
}

// Whatever would change Undo's steps stops this first.
pub action go_back() {
  skip if running

  if @game.now.pushes == 0 { return }
  @report = ""
  count = await way_back.count_steps(@game)
  if count is some(undos) {
    for _ in 0..undos { @game.undo() }
    save()
    leave()
  } else {
    restart()
  }

  @report = words.way_back_report(count)
}

fn leave_position() {
  @changes += 1
  @is_stumped = false
  go_back.stop()
  drop_hint()
}

// Leaves the position at once, for another or for some other part of the hotel.
pub fn leave() {
  leave_position()
  settle()
}

// Forgets what was being shown about the position before.
fn settle() {
  @report = ""
  @jam = none
  @aimed = none
  @reel = Reel()
  drop_hint()
}
