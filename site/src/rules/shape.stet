// Every animal and garment is cut from a sheet of the same small cells, so a cell of a sleeve lies
// on the same cell of the arm inside it. A Shape is any set of those cells.

pub const columns = 192
pub const rows = 288
pub const cell_count = columns * rows

const word_count = cell_count / 32

// Cells are numbered along each row, from the top left.
pub type Cell = Int where 0 <= it < cell_count

type Place = Int where 0 <= it <= word_count

// There's one bit for each cell. The bits are frozen so that copies of a shape can share them. Most
// shapes are small, so work is done only on `from..to`, the shortest stretch with all their cells.
pub type Shape { from: Place, to: Place, words: Frozen<List<u32>> }
  claim @words.size == word_count and is_blank_outside(@words.value, @from, @to)
  claim @to == 0 or (@from < @to and @words[@from] != 0 and @words[@to - 1] != 0)

spec fn is_blank_outside(words: [u32], from: Int, to: Int) -> Bool {
  from <= to and every i, word in words { from <= i < to or word == 0 }
}

const no_cells = Shape { from: 0, to: 0, words: Frozen.of(List.filled(word_count, u32(0))) }

fn trimmed(take words: List<u32>, from: Place, to: Place) -> Shape {
  proved require words.size == word_count and is_blank_outside(words, from, to)
  claim every i in 0..word_count { result.words[i] == (old words)[i] }

  var first = from, end = to
  while first < end and words[end - 1] == 0 {
    invariant is_blank_outside(words, first, end)

    end -= 1
  }

  if first == end { return no_cells }
  while words[first] == 0 { first += 1 }

  Shape { from: first, to: end, words: Frozen.of(words) }
}

fn has_bit(word: u32, bit: Int) -> Bool {
  require 0 <= bit < 32

  (word >> bit) & 1 == 1
}

pub fn Shape.has(self, cell: Cell) -> Bool { has_bit(@words[cell / 32], cell % 32) }

pub fn Shape.empty() -> Shape {
  claim every cell: Cell { not result.has(cell) }

  no_cells
}

pub fn Shape.of(cells: [Cell]) -> Shape {
  claim every cell: Cell { result.has(cell) == cells.has(cell) }

  var words = List.filled(word_count, u32(0))
  for cell in cells { words[cell / 32] |= u32(1) << (cell % 32) }
  trimmed(words, 0, word_count)
}

// A new shape costs far more than a look at an old one, so these make none if they can help it.
pub fn Shape.plus(self, other: Shape) -> Shape {
  claim every cell: Cell { result.has(cell) == (@has(cell) or other.has(cell)) }

  if other.is_inside(self) { return self }
  if @is_inside(other) { return other }
  (from, to) = (min(@from, other.from), max(@to, other.to))
  var words = List.filled(word_count, u32(0))
  for i in from..to { words[i] = @words[i] | other.words[i] }
  trimmed(words, from, to)
}

pub fn Shape.within(self, other: Shape) -> Shape {
  claim every cell: Cell { result.has(cell) == (@has(cell) and other.has(cell)) }

  if not @meets(other) { return no_cells }
  if @is_inside(other) { return self }
  var words = List.filled(word_count, u32(0))
  for i in @from..@to { words[i] = @words[i] & other.words[i] }
  trimmed(words, @from, @to)
}

pub fn Shape.minus(self, other: Shape) -> Shape {
  claim every cell: Cell { result.has(cell) == (@has(cell) and not other.has(cell)) }

  if @is_inside(other) { return no_cells }
  if not @meets(other) { return self }
  var words = List.filled(word_count, u32(0))
  for i in @from..@to { words[i] = @words[i] & ~other.words[i] }
  trimmed(words, @from, @to)
}

pub fn Shape.minus_all(self, others: [Shape]) -> Shape {
  claim every cell: Cell {
    result.has(cell) == (@has(cell) and every other in others { not other.has(cell) })
  }

  if not others.any(other => @meets(other)) { return self }
  var first = @from
  while first < @to and @word_minus(first, others) == 0 {
    invariant every i in @from..first { @word_minus(i, others) == 0 }

    first += 1
  }

  if first == @to { return no_cells }
  var words = List.filled(word_count, u32(0))
  for i in first..@to { words[i] = @word_minus(i, others) }
  trimmed(words, first, @to)
}

fn Shape.word_minus(self, i: Int, others: [Shape]) -> u32 {
  proved require 0 <= i < word_count
  claim every bit in 0..32 {
    has_bit(result, bit)
      == (has_bit(@words[i], bit) and every other in others { not has_bit(other.words[i], bit) })
  }

  var left = @words[i]
  for other in others {
    if left == 0 { break }
    left &= ~other.words[i]
  }

  left
}

pub fn Shape.is_empty(self) -> Bool {
  claim if result {
    every cell: Cell { not @has(cell) }
  }

  @to == 0
}

pub fn Shape.meets(self, other: Shape) -> Bool {
  claim if not result {
    every cell: Cell { not (@has(cell) and other.has(cell)) }
  }

  for i in max(@from, other.from)..min(@to, other.to) {
    if @words[i] & other.words[i] != 0 { return true }
  }

  false
}

pub fn Shape.is_inside(self, other: Shape) -> Bool {
  claim if result {
    every cell: Cell { not @has(cell) or other.has(cell) }
  }

  for i in @from..@to {
    if @words[i] & ~other.words[i] != 0 { return false }
  }

  true
}

// The cells that lack a neighbor on some side. The sheet's edges count as missing neighbors.
pub fn Shape.rim(self) -> Shape {
  across = columns / 32
  var words = List.filled(word_count, u32(0))
  for i in @from..@to {
    word = @words[i]
    if word == 0 { continue }
    left = (word <<% 1) | (if i % across == 0 { 0 } else { @words[i - 1] >> 31 })
    right = (word >> 1) | (if (i + 1) % across == 0 { 0 } else { @words[i + 1] <<% 31 })
    above = if i < across { 0 } else { @words[i - across] }
    below = @words.get(i + across) else 0
    words[i] = word & ~(left & right & above & below)
  }

  trimmed(words, @from, @to)
}

pub fn Shape.cells(self) -> List<Cell> {
  var cells = List<Cell>()
  for i in @from..@to {
    var left = @words[i]
    while left != 0 {
      cells.push(i * 32 + left.trailing_zeros())
      left &= left - 1
    }
  }

  cells
}
