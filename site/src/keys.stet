// The keyboard. One list feeds both the keys and the help that describes them.
import unicode
import widgets/shortcuts { Command }
import ./grid { Heading }
import ./lookout
import ./play

pub type Order = go(Heading) | undo | redo | restart | hint | way_back

pub const commands: List<Command<Order>> = [
  Command { id: :go(:north), label: "Walk or push north", keys: "up" },
  Command { id: :go(:east), label: "Walk or push east", keys: "right" },
  Command { id: :go(:south), label: "Walk or push south", keys: "down" },
  Command { id: :go(:west), label: "Walk or push west", keys: "left" },
  Command { id: :undo, label: "Undo", keys: "z" },
  Command { id: :redo, label: "Redo", keys: "y" },
  Command { id: :restart, label: "Restart", keys: "r" },
  Command { id: :hint, label: "Ask for a hint", keys: "h" },
  Command { id: :way_back, label: "Way back", keys: "b" },
]

// The keys that people try out of habit work too.
const habits: List<Command<Order>> = [
  Command { id: :go(:north), label: "", keys: "w" },
  Command { id: :go(:east), label: "", keys: "d" },
  Command { id: :go(:south), label: "", keys: "s" },
  Command { id: :go(:west), label: "", keys: "a" },
  Command { id: :undo, label: "", keys: "mod+z" },
  Command { id: :redo, label: "", keys: "mod+shift+z" },
]

var listener = shortcuts.Listener()

fn order_for(edit heard: shortcuts.Listener, event: KeyEvent) -> Order? {
  heard.press(KeyEvent { ..event, key: us_letter(event) else event.key }, commands + habits)
}

// For a key that types a letter that isn't Latin, this is the one in its place on a US keyboard.
// Some scripts write their vowels as marks, so those count as letters.
fn us_letter(event: KeyEvent) -> Text? {
  typed = try event.key.chars.list().first()
  if not unicode.is_letter(typed) and unicode.mark_category(typed) is none { return none }
  if unicode.script(typed) is :latin | :common | :inherited { return none }
  (try event.code.strip_prefix("Key")).lower_ascii()
}

pub fn press(event: KeyEvent) {
  order = order_for(edit @listener, event) else return
  match order {
    // A key that's held down walks him up to a wing, but doesn't spend a push on it.
    :go(heading) => if not event.repeat or play.lobby.is_open(play.lobby.bellhop, heading) {
      play.go(heading)
    }
    :undo => play.undo()
    :redo => play.redo()
    :restart => play.restart()
    :hint => play.ask_for_hint()
    :way_back => if lookout.offers_way_back { play.go_back() }
  }
}
