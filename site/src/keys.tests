// A tab can only press a US keyboard's keys, so these make the events themselves.
import unicode

fn order_of(event: KeyEvent) -> Order? {
  var heard = shortcuts.Listener()
  order_for(edit heard, event)
}

test "a Russian layout's keys go by their place, and a German one's by their letter" {
  expect order_of(KeyEvent { key: "z", code: "KeyY" }) == :undo
  expect order_of(KeyEvent { key: "в", code: "KeyD" }) == :go(:east)
  expect order_of(KeyEvent { key: "я", code: "KeyZ" }) == :undo
  expect order_of(KeyEvent { key: "и", code: "KeyB" }) == :way_back
  expect order_of(KeyEvent { key: "b", code: "KeyN" }) == :way_back
}

// What each layout types in the places of a US keyboard's letters.
const places = "wasdzyrhqeb"

const other_scripts = [
  "ц ф ы в я н к р й у и",             // Russian
  "ς α σ δ ζ υ ρ η ; ε β",             // Greek
  "ص ش س ي ئ غ ق ا ض ث لا",            // Arabic
  "ㅈ ㅁ ㄴ ㅇ ㅋ ㅛ ㄱ ㅗ ㅂ ㄷ ㅠ",  // Korean
  // Thai and Hindi write some of their letters as marks.
  "ไ ฟ ห ก ผ \u{e31} พ \u{e49} ๆ ำ \u{e34}",
  "\u{948} \u{94b} \u{947} \u{94d} \u{946} ब \u{940} प \u{94c} \u{93e} व",
]

const latin_layouts = [
  "w a s d y z r h q e b",                       // German
  "z q s d w y r h a e b",                       // French
  ", a o e ; f p d ' . x",                       // Dvorak
  "g u i e j d ı k f ğ ç",                       // Turkish F
  "é a u i à Dead o c b p k",                    // Bépo
  "ă ə ß đ ỳ ŋ ˇ \u{301} Process Unidentified",  // Odd keys from others
]

// The modifiers are Shift, Ctrl, Alt and ⌘, and then Caps Lock.
fn typed(key: Str, place: Int, modifiers: [Bool; 5]) -> KeyEvent {
  [shift, ctrl, alt, meta, caps_lock] = modifiers
  KeyEvent {
    key: if shift != caps_lock { unicode.upper(key) } else { key },
    code: if place < places.size { "Key{places[place..=place].upper_ascii()}" } else { "" },
    shift,
    ctrl,
    alt,
    meta,
  }
}

test "a letter of another script does what a US keyboard's key in its place does" (
  held: [Bool; 5],
) {
  for layout in other_scripts {
    for at, key in layout.words().list() {
      expect order_of(typed(key, at, held)) == order_of(typed(places[at..=at], at, held))
    }
  }
}

// With Ctrl or ⌘, widgets/shortcuts goes by the place of any key that isn't ASCII.
test "on a Latin layout, it makes no difference where a key is" (shift: Bool, caps_lock: Bool) {
  held = [shift, false, false, false, caps_lock]
  for layout in latin_layouts {
    for at, key in layout.words().list() {
      expect order_of(typed(key, at, held)) == order_of(typed(key, places.size, held))
    }
  }
}
