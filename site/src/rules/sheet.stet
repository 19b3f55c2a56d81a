// A weighing sheet: weights as they're typed, before they count as a sample.
import json { Json }
import time { Date }
import ./buyer { FruitCount, max_fruit }
import ./figure { read_weight }
import ./fruit { Fruit }
import ./sample { Day, Sample }

pub data Row { fresh: Text = "", dried: Text = "" }

// A sheet has one day, so all of its fruit does.
pub data Sheet { day: Date?, rows: List<Row> }
Sheet is Json

pub fn blank_sheet(day: Day, fruit: FruitCount) -> Sheet {
  Sheet { day, rows: List.filled(fruit, Row {}) }
}

pub fn sheet_of(sample: Sample) -> Sheet {
  rows = sample.fruits.map(fruit => Row { fresh: "{fruit.fresh}", dried: "{fruit.dried}" })
  Sheet { day: sample.day, rows }
}

pub type Column = fresh | dried

pub type Reading = blank | missing(Column) | unreadable(Column) | dried_above_fresh | weighed(Fruit)

pub fn Row.is_blank(self) -> Bool { @fresh.is_blank() and @dried.is_blank() }

pub fn Row.reading(self) -> Reading {
  claim (result is :blank) == (@fresh.is_blank() and @dried.is_blank())
  claim if result is :weighed(fruit) {
    read_weight(@fresh) == fruit.fresh and read_weight(@dried) == fruit.dried
  }

  claim if not @fresh.is_blank()
      and not @dried.is_blank()
      and read_weight(@fresh) is some(fresh)
      and read_weight(@dried) is some(dried) {
    if dried > fresh { result is :dried_above_fresh } else { result is :weighed(_) }
  }

  if @is_blank() { return :blank }
  if @fresh.is_blank() { return :missing(:fresh) }
  fresh = read_weight(@fresh) else return :unreadable(:fresh)
  if @dried.is_blank() { return :missing(:dried) }
  dried = read_weight(@dried) else return :unreadable(:dried)
  :weighed(Fruit.of(fresh, dried) else return :dried_above_fresh)
}

fn Row.fruit(self) -> Fruit? {
  claim if @reading() is :weighed(fruit) { result == fruit } else { result is none }

  :weighed(fruit) = @reading() else return none
  fruit
}

// The fruit that has both of its weights so far.
pub fn Sheet.fruits(self) -> List<Fruit> { @rows.filter_map(row => row.fruit()) }

pub fn Sheet.is_blank(self) -> Bool { @rows.all(row => row.is_blank()) }

pub type Problem = no_day | no_fruit | too_much_fruit | unfinished_row(index: Size)

pub fn Sheet.to_sample(self) -> Sample fails Problem {
  claim never panics

  // A row that was begun is never left out, since it might have been the weakest fruit.
  claim if succeeds {
    every row in @rows {
      row.is_blank() or (row.fruit() is some(fruit) and result.fruits.has(fruit))
    }
  }

  claim if succeeds { result.day == @day and result.fruits == @fruits() }

  // Nor does a row count twice, which could make up the number.
  claim if succeeds { result.fruits.size == @rows.count(row => not row.is_blank()) }

  // A finished sheet is never refused.
  claim succeeds
    == (@day is some(day)
      and 2000 <= day.year <= 2999
      and 1 <= @rows.count(row => not row.is_blank()) <= 100
      and @rows.all(row => row.is_blank() or row.fruit() is not none))

  day = Day.of(@day else fail Problem.no_day) else fail Problem.no_day
  if @rows.find_where(row => not row.is_blank() and row.fruit() is none) is some(index) {
    fail Problem.unfinished_row(index)
  }

  fruits = @fruits()
  if fruits.is_empty() { fail Problem.no_fruit }
  if fruits.size > max_fruit { fail Problem.too_much_fruit }
  Sample { day, fruits }
}

pub fn Sheet.write(edit self, index: Size, column: Column, typed: Str) {
  // Typing in one field changes no other.
  claim @day == old @day and @rows.size == max((old @rows).size, index + 1)
  claim every at, row in @rows {
    was = (old @rows).get(at) else Row {}
    row.fresh == (if at == index and column == :fresh { typed } else { was.fresh })
      and row.dried == (if at == index and column == :dried { typed } else { was.dried })
  }

  while @rows.size <= index { @rows.push(Row {}) }
  match column {
    :fresh => @rows[index].fresh = typed
    :dried => @rows[index].dried = typed
  }
}

// Lays a block of a spreadsheet's cells over the sheet, with its top left corner at this field.
// Returns false, and writes nothing, if the block doesn't fit.
pub fn Sheet.paste(edit self, index: Size, column: Column, cells: [List<Text>]) -> Bool {
  columns = Column.all[Int(column)..]
  if index + cells.size > max_fruit or cells.any(line => line.size > columns.size) { return false }
  for down, line in cells {
    for across, cell in line { @write(index + down, columns[across], cell) }
  }

  true
}
