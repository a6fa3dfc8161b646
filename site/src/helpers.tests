import ./lobby { Lobby }
import ./plan

pub type FloorIndex = Int where 0 <= it < 15

pub fn lobby_of(drawing: Str) -> Lobby { plan.read(drawing) else panic("that isn't a lobby") }

// A design that has more positions than the concierge will look at.
pub const endless_design = "bbbddbldgbfbffcjfdbjcfjccalacoaemgepagqkgaginakj"

// This design's par is 2, but one wrong push leaves more positions than the concierge will look at.
pub const trap = "/#plan=bbbdddldgbfbffcjfdbjcfjdecikckaeakeqggoaipakj"
