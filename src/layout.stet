// Which row of the map each stretch of river, and each village, is on.
import ./delta { Delta }
import ./flow
import ./lexicon { max_letters }

// One letter's length of river, which the channels `first..end` share.
pub data Reach {
  depth: Int,
  first: Int,
  end: Int,
  // It's none once the word has ended, and its channel just runs on to the sea.
  letter: u8?,
  upstream_row: Int,
  row: Int,
}

// Rows count from the top of the map, and may be outside it.
pub data Layout { source_row: Int, mouth_rows: List<Int>, reaches: List<Reach> = [] }

// Mouths need a row of land between them, and look bare with more than a few.
const min_spacing = 2
const max_spacing = 6

// If the channels don't all fit in `rows`, the map is scrolled to the channel `focus`, or to the
// bottom if that's past the last one.
pub fn Layout.new(river: Delta, rows: Size, focus: Size) -> Layout {
  gaps = max(river.words.size - 1, 0)
  spacing = (rows / (gaps + 1)).clamp(min_spacing, max_spacing)
  spare = rows - (gaps * spacing + 1)
  top = if spare >= 0 { spare / 2 } else { (rows / 2 - focus * spacing).clamp(spare, 0) }
  var layout = Layout {
    source_row: top + gaps * spacing / 2,
    mouth_rows: List.filled_by(river.words.size, channel => top + channel * spacing),
  }

  layout.add_fork(river, 0, 0, river.words.size, layout.source_row)
  layout
}

// Words are in alphabetical order, so those of a branch are side by side, and no channels cross.
fn Layout.add_fork(edit self, river: Delta, depth: Int, from: Int, to: Int, upstream_row: Int) {
  if depth == max_letters { return }
  var first = from
  for branch in river.words[from..to].chunks_by(word => flow.way_at(word, depth)) {
    end = first + branch.size
    row = (@mouth_rows[first] + @mouth_rows[end - 1]).floor_div(2)
    @reaches.push(Reach { depth, first, end, letter: branch[0].get(depth), upstream_row, row })
    @add_fork(river, depth + 1, first, end, row)
    first = end
  }
}

// Returns a different row of the map for each village. One that has a channel in `homes` stands at
// its mouth if that's in sight. The rest are spread along the coast, between the mouths.
pub fn Layout.village_rows(self, homes: [Size?], rows: Size) -> List<Int> {
  require homes.size <= rows

  var free = List.filled_by(rows, row => Int(row))
  at_mouths = homes.map(home => free.find(@mouth_rows[try home]))
  free.retain(row => not at_mouths.any(taken => taken == row))

  var placed = List<Int>()
  for village, at_mouth in at_mouths {
    ideal = (2 * village + 1) * rows / (2 * homes.size)
    chosen = at_mouth
      else free.min_by(row => (@mouth_rows.has(row), (row - ideal).abs()))
      else panic("there's a row for every village")
    free.retain(row => row != chosen)
    placed.push(chosen)
  }

  placed
}
