// The game that's being played, and everything that the player can do to it.
import ./caption { Caption }
import ./chain { Jam }
import ./cloakroom
import ./concierge
import ./floors { Floor }
import ./grid { Cell, Heading }
import ./progress
import ./reach { Push }
import ./reel { Beat, Reel, beats_of }
import ./sound
import ./way_back
import ./whereabouts
import ./words

pub var floor = whereabouts.numbered_floor()
pub var game = cloakroom.collect(@floor)

// This goes up whenever the position changes by more than a walk.
pub var changes = 0

var caption = Caption()
pub live line = @caption.line(go_back.running)

// The jam that the last push ran into, which stays marked until the next move.
pub var jam: Jam? = none

// The push whose arrow has the pointer or the focus.
pub var aimed: Push? = none

// The next push of a shortest solution, once it has been asked for.
pub var hint: Push? = none

// A hint has found no way from this position.
pub var is_stumped = false

pub var reel = Reel()

pub live lobby = @game.now.lobby

// The doors are still, though the bellhop may be walking.
pub live is_calm = @reel.is_only_walking()

// The proofs stop at these vars, so each page test checks after every event that they're in step.
tested claim if @jam is some(jam) { chain.react(@lobby.doors, jam.one[0]) == :jam(jam) }
tested claim if @hint is some(push) { reach.pushes(@lobby).has(push) }
tested claim if @lobby.is_cleared() { @game.now.pushes >= @floor.par }
tested claim @game.start.lobby == @floor.lobby()

// A floor is only played once the concierge has cleared it, and walking spoils nothing.
tested claim if @is_stumped { @game.now.pushes > 0 }

task animate {
  run while not @reel.is_idle()

  var last_frame = await Window.next_frame()
  loop {
    now = await Window.next_frame()

    // A frame that takes no time would leave a beat at its start, to be sounded again.
    if now == last_frame { continue }
    if @reel.progress == 0.0 and @reel.beats.first() is some(beat) { sound.play(beat.motion) }

    // A hidden tab gets no frames, so a long gap counts as a short one.
    @reel.advance(min(now - last_frame, 50.0))
    last_frame = now
  }
}

pub fn open(chosen: Floor) {
  @floor = chosen
  @game = cloakroom.collect(chosen)
  leave()
}

// The lobby that's on screen stays as it is, whatever another tab has saved, unless it's cleared.
pub fn reopen() {
  if @lobby.is_cleared() { restart() }
  forget_hint()
  forget_last_move()
  stop_animation()
}

// Only a move saves the game, so that of two tabs on one floor, the last to move is kept.
fn save() { cloakroom.keep(@floor, @game) }

pub fn go(heading: Heading) { show(make_move(heading)) }

// Returns the beats that show it.
fn make_move(heading: Heading) -> List<Beat> {
  before = copy @lobby
  outcome = @game.go(heading)
  if outcome == :stayed { return [] }
  if outcome is :walked | :pushed(_) | :took_back(_) { save() }
  if @lobby.is_cleared() and @floor.number != floors.missing {
    progress.record(@floor.number, @game.now.pushes)
  }

  forget_last_move()
  if outcome is :pushed(_) | :took_back(_) { forget_position() }
  if outcome is :jammed(found) { @jam = found }
  @caption.tell(words.outcome_report(outcome, before, @lobby), is_about_jam: outcome is :jammed(_))
  beats_of(before, heading, outcome)
}

// With reduced motion the beats take no time, so only the last is heard.
fn show(take beats: List<Beat>) {
  sound.wake()
  if not Window.matches_media("(prefers-reduced-motion: reduce)") {
    @reel.add(beats)
  } else if beats.last() is some(beat) {
    sound.play(beat.motion)
  }
}

// Returns false if he can't get there.
pub fn walk_to(cell: Cell) -> Bool {
  // While doors are turning, the click was aimed at a lobby that's already out of date.
  if @lobby.is_cleared() or not @is_calm { return false }
  walk = reach.walks(@lobby).get(cell) else {
    @jam = none
    @caption.tell(words.out_of_reach)
    return false
  }

  var beats = List<Beat>()
  for heading in walk { beats.append(make_move(heading)) }
  show(beats)
  true
}

pub fn make_push(push: Push) {
  if walk_to(push.from) { go(push.heading) }
}

pub fn aim(push: Push) { @aimed = push }

// The focus can leave one arrow after the pointer has come to another, so this names the push.
pub fn stop_aiming(push: Push) {
  if @aimed == push { @aimed = none }
}

pub action ask_for_hint() {
  skip if running

  if @lobby.is_cleared() { return }
  @caption.advise(words.thinking)
  answer = await concierge.hint_for(@game)
  @hint = if answer is some(:route(route)) { route.first() } else { none }
  if answer is not some(:route(_)) { @is_stumped = true }
  @caption.advise(words.hint_report(answer, @lobby))
}

pub fn undo() { jump(:back(1)) }
pub fn redo() { jump(:forward) }
pub fn restart() { jump(:start) }

// Whatever would change Undo's steps stops this first.
pub action go_back() {
  skip if running

  if @game.now.pushes == 0 { return }
  @caption.forget_report()
  count = await way_back.count_steps(@game)
  jump(if count is some(steps) { :back(steps) } else { :start })
  @caption.tell(words.way_back_report(count))
}

type Jump = back(steps: Int) | forward | start

// Goes to another of the game's positions at once. With none to go to, nothing is forgotten.
fn jump(to: Jump) {
  match to {
    :back(steps) if @game.can_undo() => for _ in 0..steps { @game.undo() }
    :forward if @game.can_redo() => @game.redo()
    :start if @game.can_restart() => @game.restart()
    else => return
  }

  save()
  leave()
}

// Forgets all but the game, on leaving its position for another or for some other part of the
// hotel.
pub fn leave() {
  forget_position()
  forget_last_move()
  stop_animation()
}

// All that the concierge has found or is still looking for, which is good while the bellhop only
// walks.
fn forget_position() {
  @changes += 1
  @is_stumped = false
  go_back.stop()
  forget_hint()
}

fn forget_hint() {
  ask_for_hint.stop()
  @hint = none
  @caption.forget_advice()
}

// Its words, its jam's marks and the preview that led to it, none of which outlasts even a step.
fn forget_last_move() {
  @caption.forget_report()
  @jam = none
  @aimed = none
}

fn stop_animation() { @reel = Reel() }
