import ./lobby { Lobby }
import ./plan

pub fn lobby_of(drawing: Str) -> Lobby { plan.read(drawing) else panic("that isn't a lobby") }
