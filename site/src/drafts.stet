// The weighing sheets that have been started. Drying takes hours, so each is kept as it's typed.
// They're apart from the board, and count for nothing until they're saved as samples.
import json { Json }
import storage
import ./keeping
import ./rules/orchard { OrchardId }
import ./rules/sample { Sample }
import ./rules/sheet { Sheet }

data Drafts { sheets: Map<OrchardId, Sheet> = Map() }
Drafts is Json

const key = "sheets"

var area = keeping.area_for(key)
live store = storage.slot(key, Drafts {}, area: @area)

pub live sheets = @store.value.sheets

pub fn sheet_for(id: OrchardId) -> Sheet? { @sheets.get(id) }

pub fn is_started(id: OrchardId) -> Bool { sheet_for(id)?.is_blank() == false }

// Whether putting this sample back on the orchard's sheet would write over anything.
pub fn has_other_weights(id: OrchardId, sample: Sample) -> Bool {
  sheet = sheet_for(id) else return false
  not sheet.is_blank() and (sheet.to_sample() catch _ { return true }) != sample
}

pub fn read_again() { @store.read_again() }

pub fn keep(id: OrchardId, sheet: Sheet) { @store.change(drafts => drafts.sheets[id] = sheet) }

pub fn discard(id: OrchardId) {
  @store.change(drafts => drafts.sheets.retain((other, _) => other != id))
}
