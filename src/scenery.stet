// The land and the sea behind the river.
import random
import extra/tui { Color, Frame, Style }

// With any more green, a terminal of 16 colors shows this as cyan, and the text on it is lost.
pub const water: Color = :rgb(0, 80, 175)
pub const foam: Color = :numbered(74)
const grass: Color = :numbered(65)

pub table Terrain | color: Color {
  meadow          | :numbered(107)
  marsh           | :numbered(143)
  beach           | :numbered(187)
  sea             | water
}

// The sea begins near the column `shore`. `beat` counts the steps of the animation.
pub data Scenery { shore: Int, beat: Int }

pub fn Scenery.terrain_at(self, column: Int, row: Int) -> Terrain {
  inland = F64(@shore - column)
  down = F64(row)
  if inland < 1.4 * (down * 0.7).sin() { return :sea }
  if inland < 5.0 + 1.6 * (down * 0.5 + 1.0).sin() { return :beach }
  if inland < 18.0 + 4.0 * (down * 0.4 + 2.0).sin() { :marsh } else { :meadow }
}

pub fn Scenery.draw(self, edit frame: Frame) {
  for row in 0..frame.rows {
    var scatter = random.new(row)
    for column in 0..frame.columns {
      terrain = @terrain_at(column, row)
      style = Style { color: if terrain is :sea { foam } else { grass }, background: terrain.color }
      frame.put(column, row, texture(terrain, scatter.below(100), @beat), style)
    }
  }
}

// `roll` is the cell's own number below 100. Waves take turns to rise, and plants stay put.
fn texture(terrain: Terrain, roll: Int, beat: Int) -> Str {
  match terrain {
    :meadow if roll < 2 => "♣"
    :meadow | :marsh if roll < 5 => "\""
    :sea if roll < 12 and (beat / 3 + roll) % 12 < 4 => "~"
    else => " "
  }
}

test "the land runs down to the sea" {
  scenery = Scenery { shore: 50, beat: 0 }
  row = each(0..20)
  expect [0, 40, 48, 52].map(column => scenery.terrain_at(column, row)) == Terrain.all
}
