// What the page calls things, and what it says about a game.
import ./chain { Jam, Turn }
import ./clearing { Answer }
import ./dead_end { Notice }
import ./forecast { Risk }
import ./game { Outcome }
import ./grid { Cell }
import ./lobby { Load, Lobby, Party }
import ./plan { Mark }
import ./reach { Push }

pub fn door_letter(door: Int) -> Text { "{Char(u8(65 + door))}" }

pub table guest_name(party: Party) -> Str {
  :sapphire => "Colonel Sapphire"
  :jade     => "Madame Jade"
  :amethyst => "Doctor Amethyst"
}

pub fn load_name(load: Load) -> Text { mark_name(:load(load.kind, load.party)) }

pub fn mark_name(mark: Mark) -> Text {
  match mark {
    :blank => "Eraser"
    :bellhop => "The bellhop"
    :door(wings, _) => "A door with {wings.name} wings"
    :load(:guest, party) => guest_name(party)
    :load(:suitcase, party) => "{guest_name(party)}'s suitcase"
    :elevator(party) => "{guest_name(party)}'s elevator"
  }
}

// Such as "A, B and C".
pub fn series(items: [Text]) -> Text {
  last = items.last() else return ""
  if items.size == 1 { last } else { "{items[..items.size - 1].join(", ")} and {last}" }
}

pub fn place(cell: Cell) -> Text { "column {cell.x + 1}, row {cell.y + 1}" }

pub fn push_name(push: Push, turn: Turn) -> Text {
  "Push door {door_letter(turn.door)} {turn.spin.name} from {place(push.from)}"
}

pub fn jam_report(jam: Jam) -> Text {
  letters = jam.from_fork().ring().map(turn => door_letter(turn.door)).sorted()
  "Doors {series(letters)} make a loop that drives {door_letter(jam.torn_door())} both ways."
}

pub fn turn_report(turns: [Turn]) -> Text {
  letters = turns.map(turn => door_letter(turn.door))
  if letters.size == 1 { return "Door {letters[0]} turned alone." }
  "Door {letters[0]} set off {series(letters[1..])}."
}

// Who went up between one lobby and the next, or "" if nobody did.
pub fn delivery_report(before: Lobby, after: Lobby) -> Text {
  var names = List<Text>()
  for i, load in after.loads {
    if load.is_delivered and not before.loads[i].is_delivered { names.push(load_name(load)) }
  }

  if names.is_empty() { "" } else { " {series(names)} went up." }
}

pub fn outcome_report(outcome: Outcome, before: Lobby, after: Lobby) -> Text {
  match outcome {
    :pushed(turns) => turn_report(turns) + delivery_report(before, after)
    :took_back(_) => "Took that push back."
    :jammed(jam) => "Jammed! {jam_report(jam)}"
    :bumped(load) => "{load_name(load)} is in the way, and only moves by door."
    :walked | :stayed => ""
  }
}

pub const out_of_reach = "The bellhop can't walk there from here."
pub const thinking = "The concierge is thinking…"

pub fn hint_report(answer: Answer?, lobby: Lobby) -> Text {
  match answer {
    none => "The concierge can't see a way from here. Try undoing a few pushes."
    some(:hopeless) => "This can't be cleared any more. Undo, or restart."
    some(:route(route)) => {
      push = route.first() else panic("a cleared lobby gets no hint")
      turn = lobby.turn_by(push.from, push.heading) else panic("a route's push has a wing")
      "Push {door_letter(turn.door)} {turn.spin.name} at the green arrow. You can finish in {route.size.with_noun("push", "pushes")}."
    }
  }
}

pub table dead_end_report(notice: Notice) -> Str {
  :every_push_jams => "Dead end: every push from here jams."
  :hopeless        => "Dead end: this can't be cleared any more."
}

pub table risk_report(risk: Risk) -> Str {
  :jam                   => "This push would jam."
  :every_push_jams_after => "After this, every push jams."
}

pub fn way_back_report(undos: Int?) -> Text {
  count = undos else return "Back at the start."
  "Took back {count.with_noun("push", "pushes")}. It can be cleared from here."
}
