// What a question about an orchard rests on. Another tab may change it before the answer comes.
import ./board { Board }
import ./buyer { Buyer, Limits }
import ./orchard { OrchardId, SavedOrchard }
import ./refusal { Refusal }
import ./sheet { Sheet }

// `limits` are the buyer's current ones, which a picked orchard doesn't have a copy of.
pub type Subject { orchard: SavedOrchard, limits: Limits, sheet: Sheet? }

pub fn Subject.new(board: Board, sheets: Map<OrchardId, Sheet>, id: OrchardId) -> Subject {
  orchard = board.orchards.get(id) else fail Refusal.orchard_gone
  buyer = board.buyers.get(orchard.buyer.id) else fail Refusal.buyer_gone

  // Renaming a buyer changes no answer.
  unnamed = SavedOrchard { ..orchard.stand_in(), buyer: Buyer { ..orchard.buyer, name: "" } }
  Subject { orchard: unnamed, limits: buyer.limits, sheet: sheets.get(id) }
}

pub fn Subject.check_unchanged(self, now: Subject) {
  claim succeeds == (self == now)

  if now.limits != @limits { fail Refusal.limits_changed }
  if now.orchard != @orchard { fail Refusal.orchard_changed }
  if now.sheet != @sheet { fail Refusal.sheet_changed }
}
