// The state of the interface, and what the user can do to it. It knows nothing about the terminal.
import ./plan { Plan }
import ./robot { Joint, Leg }
import ./sheet { Sheet }
import ./stance { Stance }

// A column of the table that can be edited.
pub type Column = time | angle(Leg, Joint)

pub data Cursor { row: Size = 0, column: Column = :angle(:left_front, :hip) }

pub type Direction = up | down | left | right | page_up | page_down | first | last

pub type Command = | move(Direction)

pub type App { pub readonly sheet: Frozen<Sheet>, pub readonly cursor: Cursor = Cursor {} }

const page_rows = 8

pub fn App.new(take plan: Plan) -> App { App { sheet: Frozen.of(Sheet.new(plan)) } }

// What the overhead view shows.
pub fn App.stance(self) -> Stance { @sheet.reviews[@cursor.row].stance }

pub fn App.run(edit self, command: Command) {
  match command {
    :move(direction) => @move(direction)
  }
}

fn App.move(edit self, direction: Direction) {
  @cursor.row = moved_row(@cursor.row, @sheet.plan.rows.size, direction)
  all = columns()
  at = all.find(@cursor.column) else panic("every column is listed")
  @cursor.column = all[moved_column(at, all.size, direction)]
}

fn columns() -> List<Column> {
  var all: List<Column> = [:time]
  for leg in Leg.all {
    for joint in Joint.all { all.push(:angle(leg, joint)) }
  }

  all
}

// Up and Down go round, as the walk does.
fn moved_row(at: Size, count: Size, direction: Direction) -> Size {
  match direction {
    :up => (at + count - 1) % count
    :down => (at + 1) % count
    :page_up => max(at - page_rows, 0)
    :page_down => min(at + page_rows, count - 1)
    :left | :right | :first | :last => at
  }
}

fn moved_column(at: Size, count: Size, direction: Direction) -> Size {
  match direction {
    :left => max(at - 1, 0)
    :right => min(at + 1, count - 1)
    :first => 0
    :last => count - 1
    :up | :down | :page_up | :page_down => at
  }
}
