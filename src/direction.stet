// Where the keys that move go, among rows and among columns.

pub type Direction = up | down | left | right | page_up | page_down | first | last

const page_rows = 8

// Up and Down go round, as the walk does.
pub fn Direction.row_from(self, at: Size, count: Size) -> Size {
  match self {
    :up => (at + count - 1) % count
    :down => (at + 1) % count
    :page_up => max(at - page_rows, 0)
    :page_down => min(at + page_rows, count - 1)
    :left | :right | :first | :last => at
  }
}

pub fn Direction.column_from(self, at: Size, count: Size) -> Size {
  match self {
    :left => max(at - 1, 0)
    :right => min(at + 1, count - 1)
    :first => 0
    :last => count - 1
    :up | :down | :page_up | :page_down => at
  }
}
