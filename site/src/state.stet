// The board as it's saved in this browser.
import json { Json }
import storage
import ./calendar
import ./example { example_board }
import ./keeping
import ./rules/board { Board }
import ./rules/plan { plan_for }
import ./rules/sample { Today }

pub data Saved { board: Board, is_example: Bool = false }
Saved is Json

pub fn example_for(day: Today) -> Saved { Saved { board: example_board(day), is_example: true } }

const key = "board"

var area = keeping.area_for(key)
live store = storage.slot(key, example_for(calendar.today), area: @area, shows_notice: false)

// Screens show `board`, which has nothing that's dated after today.
pub live whole_board = @store.value.board
pub live board = @whole_board.as_of(calendar.today)

pub live set_aside =
  @whole_board.orchards.values().filter(orchard => orchard.is_set_aside(calendar.today))

pub live buyers = @board.buyers.values()
pub live orchards = @board.orchards.values()
pub live plan = plan_for(@orchards, @board.capacity, calendar.today)
pub live is_example = @store.value.is_example
pub live is_unreadable = @store.is_unreadable
pub live has_save_failed = @store.has_failed

pub fn saved_text() -> Text { Storage.get(@area, key) else "" }

// The slot puts text that it can't read here, before it saves over it.
pub fn unread_text() -> Text? { Storage.get(@area, "{key}.unread") }

pub fn read_again() { @store.read_again() }

// Only undo.stet calls this, as a claim in app.stet ensures.
pub fn change<R: Owned, E>(make_change: pure fn(edit Saved) -> R fails E) -> R fails E {
  @store.change(make_change)
}
