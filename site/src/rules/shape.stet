// Every animal and garment is cut from a sheet of the same small cells, so a cell of a sleeve lies
// on the same cell of the arm inside it. A Shape is any set of those cells.

pub const columns = 192
pub const rows = 288
pub const cell_count = columns * rows

const word_count = cell_count / 32

// Cells are numbered along each row, from the top left.
pub type Cell = Int where 0 <= it < cell_count

// There's one bit for each cell. The bits are frozen so that copies of a shape can share them.
pub type Shape { words: Frozen<List<u32>> }
  claim @words.size == word_count

fn has_bit(word: u32, bit: Int) -> Bool {
  require 0 <= bit < 32

  (word >> bit) & 1 == 1
}

pub fn Shape.has(self, cell: Cell) -> Bool { has_bit(@words[cell / 32], cell % 32) }

pub fn Shape.empty() -> Shape {
  claim every cell: Cell { not result.has(cell) }

  Shape { words: Frozen.of(List.filled(word_count, u32(0))) }
}

pub fn Shape.of(cells: [Cell]) -> Shape {
  claim every cell: Cell { result.has(cell) == cells.has(cell) }

  var words = List.filled(word_count, u32(0))
  for cell in cells { words[cell / 32] |= u32(1) << (cell % 32) }
  Shape { words: Frozen.of(words) }
}

pub fn Shape.plus(self, other: Shape) -> Shape {
  claim every cell: Cell { result.has(cell) == (@has(cell) or other.has(cell)) }

  Shape { words: Frozen.of(List.filled_by(word_count, i => @words[i] | other.words[i])) }
}

pub fn Shape.within(self, other: Shape) -> Shape {
  claim every cell: Cell { result.has(cell) == (@has(cell) and other.has(cell)) }

  Shape { words: Frozen.of(List.filled_by(word_count, i => @words[i] & other.words[i])) }
}

pub fn Shape.minus(self, other: Shape) -> Shape {
  claim every cell: Cell { result.has(cell) == (@has(cell) and not other.has(cell)) }

  Shape { words: Frozen.of(List.filled_by(word_count, i => @words[i] & ~other.words[i])) }
}

pub fn Shape.is_empty(self) -> Bool {
  claim if result {
    every cell: Cell { not @has(cell) }
  }

  @words.all(word => word == 0)
}

pub fn Shape.meets(self, other: Shape) -> Bool {
  claim if not result {
    every cell: Cell { not (@has(cell) and other.has(cell)) }
  }

  for i, word in @words {
    if word != 0 and word & other.words[i] != 0 { return true }
  }

  false
}

pub fn Shape.is_inside(self, other: Shape) -> Bool {
  claim if result {
    every cell: Cell { not @has(cell) or other.has(cell) }
  }

  for i, word in @words {
    if word != 0 and word & ~other.words[i] != 0 { return false }
  }

  true
}

// The cells that lack a neighbor on some side. The sheet's edges count as missing neighbors.
pub fn Shape.rim(self) -> Shape {
  across = columns / 32
  var words = List.filled(word_count, u32(0))
  for i, word in @words {
    if word == 0 { continue }
    left = (word <<% 1) | (if i % across == 0 { 0 } else { @words[i - 1] >> 31 })
    right = (word >> 1) | (if (i + 1) % across == 0 { 0 } else { @words[i + 1] <<% 31 })
    above = if i < across { 0 } else { @words[i - across] }
    below = @words.get(i + across) else 0
    words[i] = word & ~(left & right & above & below)
  }

  Shape { words: Frozen.of(words) }
}

pub fn Shape.cells(self) -> List<Cell> {
  var cells = List<Cell>()
  for i in 0..word_count {
    if @words[i] == 0 { continue }
    for bit in 0..32 {
      if has_bit(@words[i], bit) { cells.push(i * 32 + bit) }
    }
  }

  cells
}
