// Picks the earlier screen that each one is cheapest to store as changes to, for `pack` and `trim`.
//
// This only estimates, by comparing hashes of small cells. A poor choice costs bytes, and can't
// change a pixel.
import splitmix
import ./geometry { Dimensions }
import ./runs { Run }

const cell_width = 64
pub const cell_height = 16
const cells_per_batch = 256  // A comparison can give up after each batch.

// For each cell of a picture, from the line `top` down, a hash of its pixels and how many runs it
// takes.
pub type Survey { top: Size, columns: Size, hashes: List<u32>, run_counts: List<u16> }

// Returns the position of each surveyed screen's base, or none where white is as good as any.
pub fn choose(dimensions: Dimensions, surveys: [Survey]) -> List<Size?> {
  claim result.size == surveys.size
  claim every index, choice in result {
    if choice is some(base) { base < index }
  }

  white_row = runs.pack(runs.white_line(dimensions.width))
  var blank = Survey.of_lines(dimensions.width, 0, dimensions.height)
  for y in 0..dimensions.height { blank.add(white_row, y) }

  List.filled_by(surveys.size, index => cheapest(surveys[index], blank, surveys[..index]))
}

fn cheapest(wanted: Survey, blank: Survey, earlier: [Survey]) -> Size? {
  claim if result is some(base) { base < earlier.size }

  var best: Size? = none
  var least = cost(wanted, blank, Int.max_value())

  // Recent screens tend to be the most alike, so starting with them cuts the others short.
  for index in reverse 0..earlier.size {
    if least == 0 { break }
    estimate = cost(wanted, earlier[index], least)
    if estimate < least { (best, least) = (index, estimate) }
  }

  best
}

// The runs in the cells of `wanted` that differ from the base's. It stops counting at `limit`.
fn cost(wanted: Survey, base: Survey, limit: Int) -> Int {
  var total = 0
  for start in 0..wanted.hashes.size by cells_per_batch {
    if total >= limit { break }
    end = min(start + cells_per_batch, wanted.hashes.size)
    total += batch_cost(
      wanted.hashes[start..end],
      base.hashes[start..end],
      wanted.run_counts[start..end],
    )
  }

  total
}

simd fn batch_cost(wanted: [u32], base: [u32], run_counts: [u16]) -> u32 {
  require wanted.size == base.size == run_counts.size, wanted.size <= cells_per_batch

  var total: u32 = 0
  for cell in 0..wanted.size {
    total += u32(run_counts[cell]) * u32(wanted[cell] != base[cell])
  }

  total
}

// An empty survey of the lines from `top` to just before `bottom`.
pub fn Survey.of_lines(width: Size, top: Size, bottom: Size) -> Survey {
  columns = width.ceil_div(cell_width)
  cell_count = columns * (bottom - top).ceil_div(cell_height)
  Survey {
    top,
    columns,
    hashes: List.filled(cell_count, u32(0)),
    run_counts: List.filled(cell_count, u16(0)),
  }
}

// Takes in line `y` of the screen.
pub fn Survey.add(edit self, row: [Run], y: Size) {
  first_cell = (y - @top) / cell_height * @columns
  var x = 0
  for run in row {
    ink = scrambled(y << 24 | Int(runs.color_of(run))) | 1
    run_end = x + runs.length_of(run)
    while x < run_end {
      end = min(run_end, (x / cell_width + 1) * cell_width)
      cell = first_cell + x / cell_width

      // These differences add up the same wherever a stretch of one color was split into runs.
      @hashes[cell] = @hashes[cell] +% ink *% (scrambled(end) -% scrambled(x))
      @run_counts[cell] += 1
      x = end
    }
  }
}

// Adds the survey of the next lines down. This one has to end with a whole row of cells.
pub fn Survey.append(edit self, below: Survey) {
  @hashes.extend(below.hashes)
  @run_counts.extend(below.run_counts)
}

fn scrambled(n: Size) -> u32 { u32.wrap(splitmix.mix(u64(n))) }
