// The weighing sheets that have been started. Drying takes hours, so each is kept as it's typed.
// They're apart from the board, and count for nothing until they're saved as samples.
import json { Json }
import storage
import ./rules/orchard { OrchardId }
import ./rules/sheet { Sheet }

data Drafts { sheets: Map<OrchardId, Sheet> = Map() }
Drafts is Json

live store = storage.slot("sheets", Drafts {})

pub fn sheet_for(id: OrchardId) -> Sheet? { @store.value.sheets.get(id) }

pub fn is_started(id: OrchardId) -> Bool { sheet_for(id)?.is_blank() == false }

pub fn keep(id: OrchardId, sheet: Sheet) { @store.change(drafts => drafts.sheets[id] = sheet) }

pub fn discard(id: OrchardId) {
  @store.change(drafts => drafts.sheets.retain((other, _) => other != id))
}
