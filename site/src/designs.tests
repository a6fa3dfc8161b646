// The designs that several tests use, each by its code.

// The drawing board starts with the first. The second differs from it in one door.
pub const par_three = "hddffbjfckeoegieea"
pub const par_five = "hddffdjfckeoegieea"

// Floor 1's lobby, whose par is 2.
pub const front_door = "bbhcaiacoaaa"

// The same, with its marks in the order that older links have.
pub const old_front_door = "bbhaaacaiaco"

// Up clears it, though every push would then jam. Its one other push makes a dead end.
pub const par_one = "lhcjjhnjbkgqmgkika"

// Floor 16's lobby, which takes the concierge many frames.
pub const penthouse = "bbhjbhddchddffbdhchhcbjbjjccapcejegqgiikiackkkko"

// Its par is 2, but one wrong push leaves more positions than the concierge will look at.
pub const trap = "bbbdddldgbfbffcjfdbjcfjdecikckaeakeqggoaipakj"

// A link to any of these is refused. The last has more positions than the concierge will look at.
pub const damaged = "bbhaa"
pub const hopeless = "bbhjjhaaacaikko"
pub const endless = "bbbddbldgbfbffcjfdbjcfjccalacoaemgepagqkgaginakj"

// A design as the address has it, and as storage does.
pub fn link_to(code: Str) -> Text { "/#plan={code}" }
pub fn as_saved(code: Str) -> Text { "\"{code}\"" }
