// What the browser remembers between visits.
import storage
import ./floors
import ./ledger { Ledger }

live saved = storage.slot("ledger", Ledger {})

pub live ledger = @saved.value

// The numbered floor that was last opened in any tab.
pub live last_floor = floors.numbered(@ledger.floor) else floors.all[0]

pub fn record(floor: Int, pushes: Int) { @saved.change(it => it.record(floor, pushes)) }
pub fn visit(floor: Int) { @saved.change(it => it.floor = floor) }
