// The board as it's saved in this browser, and today's date.
import json { Json }
import locale
import storage
import ./example { example_board }
import ./rules/board { Board }
import ./rules/sample { Day }

pub var today = local_day()

fn local_day() -> Day {
  locale.local_date(Clock.now()) else panic("the clock has no date")
}

// A board is often left open overnight.
task follow_the_clock {
  loop {
    await sleep(1m)
    @today = local_day()
  }
}

data Saved { board: Board, is_example: Bool = false }
Saved is Json

live store = storage.slot("board", Saved { board: example_board(@today), is_example: true })

pub live board = @store.value.board
pub live orchards = @board.orchards.values()
