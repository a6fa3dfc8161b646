// What the page calls things.
import ./lobby { Load, Party }

pub fn door_letter(door: Int) -> Text { "{Char(u8(65 + door))}" }

pub table guest_name(party: Party) -> Str {
  :sapphire => "Colonel Sapphire"
  :jade     => "Madame Jade"
  :amethyst => "Doctor Amethyst"
}

pub fn load_name(load: Load) -> Text {
  match load.kind {
    :guest => guest_name(load.party)
    :suitcase => "{guest_name(load.party)}'s suitcase"
  }
}
