// Smooth banks on a grid of characters, drawn with blocks that are measured in eighths of a row.
import extra/tui { Color, Frame, Style }
import ./scenery { Scenery }

// Bit 0 of `eighths` is the top eighth of the cell.
data Cell { eighths: u8 = 0, color: Color = :usual }

pub type Riverbed { cells: List<List<Cell>> }

pub fn Riverbed.new(columns: Size, rows: Size) -> Riverbed {
  Riverbed { cells: List.filled(columns, List.filled(rows, Cell {})) }
}

// Cuts one column between two heights, which are in rows. What's off the map is left out.
pub fn Riverbed.cut(edit self, column: Int, top: F64, bottom: F64, color: Color) {
  edit cells = @cells[column]
  first = (top * 8.0).round().to_int_clamped(0, cells.size * 8)
  end = (bottom * 8.0).round().to_int_clamped(0, cells.size * 8)
  for eighth in first..end {
    edit cell = cells[eighth / 8]
    cell.eighths |= u8(1) << (eighth % 8)
    cell.color = color
  }
}

const lower_blocks = [" ", "▁", "▂", "▃", "▄", "▅", "▆", "▇"]

// Returns the character that's closest to this shape, and whether it's drawn in reverse, so that
// its ink is the land. That way the river shows even with no colors.
fn glyph(eighths: u8) -> (Text, Bool) {
  above = (~eighths).trailing_zeros()
  below = (~eighths).leading_zeros()
  if above == 8 { return (" ", true) }
  if min(above, below) >= 3 { return ("━", true) }
  if above > below { (lower_blocks[8 - above], true) } else { (lower_blocks[below], false) }
}

expect glyph(0b1111_1111) == (" ", true)
expect glyph(0b1100_0000) == ("▂", false)
expect glyph(0b0000_0011) == ("▆", true)
expect glyph(0b1110_0111) == ("━", true)

pub fn Riverbed.draw(self, edit frame: Frame, land: Scenery) {
  for column, cells in @cells {
    for row, cell in cells {
      if cell.eighths == 0 { continue }
      terrain = land.terrain_at(column, row)
      if terrain is :sea { continue }
      (text, reverse) = glyph(cell.eighths)
      frame.put(column, row, text, Style { color: cell.color, background: terrain.color, reverse })
    }
  }
}
