// Cells, rectangles of cells, and a grid that holds a value for each cell.

// x counts columns from the left, and y counts rows from the top. Both start at 0.
pub data Cell { x: Int, y: Int }

// A rectangle. It includes its left column and top row, but not `right` or `bottom`.
pub data Area { left: Int, top: Int, right: Int, bottom: Int }

pub type Grid<T> {
  pub readonly width: Size,
  pub readonly height: Size,
  // The rows, one after another.
  pub readonly values: List<T>,
}
  claim @values.size == @width * @height

// The square of this width that has the cell as its top left corner.
pub fn Cell.square(self, width: Int) -> Area {
  Area { left: @x, top: @y, right: @x + width, bottom: @y + width }
}

// The cells that are at most `distance` steps away, where a step may be diagonal.
pub fn Cell.around(self, distance: Int) -> Area { @square(1).grown(distance) }

// The length of a walk along rows and columns.
pub fn Cell.walk_to(self, other: Cell) -> Int { (@x - other.x).abs() + (@y - other.y).abs() }

// The average column and row, each rounded down.
pub fn Cell.average(cells: [Cell]) -> Cell {
  Cell { x: cells.sum(cell => cell.x) / cells.size, y: cells.sum(cell => cell.y) / cells.size }
}

pub fn Area.width(self) -> Int { @right - @left }
pub fn Area.height(self) -> Int { @bottom - @top }

pub fn Area.has(self, cell: Cell) -> Bool { @left <= cell.x < @right and @top <= cell.y < @bottom }

pub spec fn Area.encloses(self, other: Area) -> Bool {
  @left <= other.left and other.right <= @right and @top <= other.top and other.bottom <= @bottom
}

pub fn Area.grown(self, margin: Int) -> Area {
  Area {
    left: @left - margin,
    top: @top - margin,
    right: @right + margin,
    bottom: @bottom + margin,
  }
}

pub fn Area.overlap(self, other: Area) -> Area {
  Area {
    left: max(@left, other.left),
    top: max(@top, other.top),
    right: min(@right, other.right),
    bottom: min(@bottom, other.bottom),
  }
}

pub fn Area.corners(self) -> [Cell; 4] {
  (near, far) = (Cell { x: @left, y: @top }, Cell { x: @right - 1, y: @bottom - 1 })
  [near, Cell { x: far.x, y: near.y }, Cell { x: near.x, y: far.y }, far]
}

// The cells in reading order.
pub fn Area.cells(self) -> Cells {
  Cells { area: self, x: @left, y: if @left < @right { @top } else { @bottom } }
}

pub type Cells { area: Area, x: Int, y: Int }

pub Cells is Iterator {
  fn next(edit self) -> Cell? {
    if @y >= @area.bottom { return none }
    cell = Cell { x: @x, y: @y }
    @x += 1
    if @x == @area.right {
      @x = @area.left
      @y += 1
    }

    cell
  }
}

pub fn Grid.new<T>(width: Size, height: Size, take values: List<T>) -> Grid<T> {
  require values.size == width * height

  Grid { width, height, values }
}

pub fn Grid.area(self) -> Area { Area { left: 0, top: 0, right: @width, bottom: @height } }
pub fn Grid.cells(self) -> Cells { @area().cells() }

// The cells of the grid that are at most `distance` steps from this one.
pub fn Grid.near(self, cell: Cell, distance: Int) -> Cells {
  cell.around(distance).overlap(@area()).cells()
}

pub fn Grid.at(self, cell: Cell) -> edit T {
  require 0 <= cell.x < @width and 0 <= cell.y < @height

  @values[cell.y * @width + cell.x]
}

pub fn Grid.fill<T: Copy + Owned>(edit self, area: Area, value: T) {
  require 0 <= area.left <= area.right <= @width

  for y in area.top..area.bottom {
    @values[y * @width + area.left..y * @width + area.right].fill(value)
  }
}

// Whether any cell has this value.
pub spec fn Grid.has<T: Equal>(self, value: T) -> Bool {
  claim result == any y in 0..@height, x in 0..@width { @at(Cell { x, y }) == value }

  if @values.find(value) is some(index) {
    prove 0 <= index / @width < @height
    proof has_cell(self, index % @width, index / @width, value)
  }

  @values.has(value)
}

proof fn has_cell<T: Equal>(grid: Grid<T>, x: Int, y: Int, value: T) {
  require 0 <= x < grid.width, 0 <= y < grid.height, grid.at(Cell { x, y }) == value
  claim any v in 0..grid.height, u in 0..grid.width { grid.at(Cell { x: u, y: v }) == value }
}

// Whether the cell touches one with another value.
pub fn Grid.is_on_edge<T: Equal>(self, cell: Cell) -> Bool {
  @near(cell, 1).any(other => @at(other) != @at(cell))
}

pub fn Grid.map<T, U>(self, f: fn(T) -> U) -> Grid<U> {
  Grid { width: @width, height: @height, values: @values.map(f) }
}

// One line for each row, with a space between the cells.
pub fn Grid.to_text<T>(self, word: fn(T) -> Text) -> Text {
  var text = ""
  for cell in @cells() {
    text.add(word(@at(cell)))
    text.push(if cell.x == @width - 1 { '\n' } else { ' ' })
  }

  text
}

// Splits the grid into connected pieces of equal values. Cells that meet at a corner are connected,
// so a diagonal line is one piece. Each piece begins with its first cell in reading order.
pub fn Grid.pieces<T: Equal>(self) -> List<List<Cell>> {
  var pieces = List<List<Cell>>(), is_seen = @map(_ => false)
  for first in @cells() {
    if is_seen.at(first) { continue }
    is_seen.at(first) = true
    var piece: List<Cell> = [first], done = 0
    while done < piece.size {
      for cell in @near(piece[done], 1) {
        if not is_seen.at(cell) and @at(cell) == @at(first) {
          is_seen.at(cell) = true
          piece.push(cell)
        }
      }

      done += 1
    }

    pieces.push(piece)
  }

  pieces
}
