// What the browser remembers between visits.
import storage
import ./ledger { Ledger }

live saved = storage.slot("ledger", Ledger {})

pub live ledger = @saved.value

pub fn record(floor: Int, pushes: Int) { @saved.change(it => it.record(floor, pushes)) }
pub fn visit(floor: Int) { @saved.change(it => it.floor = floor) }
