import ./lobby { Lobby }
import ./plan

pub type FloorIndex = Int where 0 <= it < 15

pub fn lobby_of(drawing: Str) -> Lobby { plan.read(drawing) else panic("that isn't a lobby") }
