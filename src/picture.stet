// The map: a river that enters at the left, forks letter by letter, and meets the villages at the
// sea.
import extra/tui { Color, Frame, Style }
import ./attempt { Attempt }
import ./delta { Delta }
import ./layout { Layout, Reach }
import ./lexicon { max_letters }
import ./riverbed { Riverbed }
import ./scenery { Scenery }
import ./survey
import ./villages { Village }

pub const min_columns = 64
pub const min_rows = survey.max_villages

const min_source_width = 3
const label_width = 17
const sea_width = 25
const ripple_spacing = 13

const white: Color = :numbered(231)
const black: Color = :numbered(16)
const lit: Color = :numbered(226)
const earth: Color = :rgb(135, 62, 0)  // In 16 colors it's red, and not the yellow of its letters.
const watered: Color = :numbered(120)
const thirsty: Color = :numbered(222)

// Where things are from left to right. Each letter has `reach_width` columns.
data Columns { first_fork: Int, reach_width: Int, labels: Int, shore: Int }

fn Columns.new(width: Int) -> Columns {
  shore = width - sea_width
  labels = shore - label_width
  reach_width = (labels - min_source_width) / max_letters
  Columns { first_fork: labels - reach_width * max_letters, reach_width, labels, shore }
}

fn Columns.fork(self, depth: Int) -> Int { @first_fork + depth * @reach_width }

// `river` is what's drawn: the channels that are `dug`, and the one that's planned, if any.
data Picture {
  dug: read Delta,
  river: Delta,
  focus: Str,
  layout: Layout,
  columns: Columns,
  beat: Int,
}

// `draft` is planned, if it can be. `focus` is lit as far as the river follows it, and its place
// among the channels is kept in sight.
pub fn draw(edit frame: Frame, current: Attempt, draft: Str, focus: Str, beat: Int) {
  require frame.columns >= min_columns, frame.rows >= min_rows

  river = current.plan(draft) else current.dug
  layout = Layout(river, frame.rows, river.words.partition_point(word => word < focus))
  picture = Picture {
    dug: current.dug,
    river,
    focus,
    layout,
    columns: Columns(frame.columns),
    beat,
  }

  land = Scenery { shore: picture.columns.shore, beat }
  land.draw(edit frame)
  picture.carve(frame.columns, frame.rows).draw(edit frame, land)
  for reach in picture.layout.reaches {
    if not picture.is_dry(reach) { picture.draw_ripples(edit frame, reach) }
    picture.draw_letter(edit frame, reach)
  }

  picture.draw_labels(edit frame)
  picture.draw_villages(edit frame, current)
  picture.draw_overflow(edit frame)
}

// Whether only the planned channel runs here.
fn Picture.is_dry(self, reach: Reach) -> Bool {
  reach.end - reach.first == 1 and not @dug.has(@river.words[reach.first])
}

fn Picture.carve(self, columns: Size, rows: Size) -> Riverbed {
  var bed = Riverbed(columns, rows)
  source = F64(@layout.source_row) + 0.5
  for column in 0..@columns.first_fork {
    bed.cut(column, source - half_width(1.0), source + half_width(1.0), scenery.water)
  }

  // Where they overlap at a fork, water covers the dry bed.
  for reach in @layout.reaches.sorted_by(each => not @is_dry(each)) {
    @carve_reach(edit bed, reach, if @is_dry(reach) { earth } else { scenery.water })
  }

  bed
}

// The more of the river a channel carries, the wider it is, and it always has a row for its
// letters.
fn half_width(flow: F64) -> F64 { 0.45 + max(flow, 0.05) }

fn Picture.carve_reach(self, edit bed: Riverbed, reach: Reach, color: Color) {
  var flow = 0.0
  for share in @river.shares[reach.first..reach.end] { flow += 1.0 / F64(share.denominator) }
  half = half_width(flow)
  start = @columns.fork(reach.depth)
  is_last = reach.depth == max_letters - 1
  end = if is_last { @columns.shore + 2 } else { start + @columns.reach_width }
  for column in start..end {
    entry = @midstream(reach, column - start)
    exit = @midstream(reach, column - start + 1)
    bed.cut(column, min(entry, exit) - half, max(entry, exit) + half, color)
  }
}

// The height of the middle of a reach, this many columns below its fork. It eases from the fork's
// row to its own, and is level by the last column, which has its letter.
fn Picture.midstream(self, reach: Reach, offset: Int) -> F64 {
  along = min(F64(offset) / F64(@columns.reach_width - 1), 1.0)
  eased = along * along * (3.0 - 2.0 * along)
  F64(reach.upstream_row) + eased * F64(reach.row - reach.upstream_row) + 0.5
}

// Text on the river is in reverse, as the river itself is.
fn afloat(ink: Color, bed: Color = scenery.water) -> Style {
  Style { color: bed, background: ink, reverse: true }
}

// Ripples drift one column downstream with each beat.
fn Picture.draw_ripples(self, edit frame: Frame, reach: Reach) {
  fork = @columns.fork(reach.depth)
  first = (@beat - fork + 5 * reach.first).floor_mod(ripple_spacing)
  for offset in first..@columns.reach_width by ripple_spacing {
    height = (@midstream(reach, offset) + @midstream(reach, offset + 1)) / 2.0
    row = height.floor().to_int_clamped(-1, frame.rows)
    frame.put(fork + offset, row, "~", afloat(scenery.foam))
  }
}

fn Picture.draw_letter(self, edit frame: Frame, reach: Reach) {
  letter = reach.letter else return
  column = @columns.fork(reach.depth + 1) - 1
  is_lit = @focus.starts_with(@river.words[reach.first].first_bytes(reach.depth + 1))
  style =
    afloat(if is_lit { lit } else { white }, if @is_dry(reach) { earth } else { scenery.water })
  frame.put(column, reach.row, "{Char(letter)}".upper_ascii(), Style { ..style, bold: is_lit })
}

// A label has the word and its share, and an arrow to the share that the plan would give it.
fn Picture.draw_labels(self, edit frame: Frame) {
  for channel, word in @river.words {
    planned = @river.shares[channel]
    (shares, style) = match @dug.share_of(word) {
      none => ("0→{planned}", afloat(lit, earth))
      some(share) if share != planned => ("{share}→{planned}", afloat(thirsty))
      some(share) => ("{share}", afloat(if word == @focus { lit } else { white }))
    }

    // A long label moves left, since a village would hide its last digits.
    label = "{word.pad_end(max_letters)} {shares}"
    column = min(@columns.labels + 2, @columns.shore - label.char_count())
    frame.put(column, @layout.mouth_rows[channel], label, style)
  }
}

// `home` is the channel that a village stands beside.
data Site { village: Village, home: Size?, is_watered: Bool }

fn Picture.draw_villages(self, edit frame: Frame, current: Attempt) {
  var sites = List<Site>()
  for at, source in villages.water(current.coast.villages, current.dug) {
    village = current.coast.villages[at]
    word = source.map(channel => current.dug.words[channel]) else village.old_channel
    home = if word is some(spelling) { @river.find(spelling) } else { none }
    sites.push(Site { village, home, is_watered: source is not none })
  }

  // The villages' own order would hint at the answer.
  sites.sort_by(site => site.village.wants.denominator)
  for at, row in @layout.village_rows(sites.map(site => site.home), frame.rows) {
    site = sites[at]
    site.draw(edit frame, @columns.shore, row, @arrow_to(site.home, row))
  }
}

// A village whose channel is out of sight may stand at another's mouth, so it points to its own.
fn Picture.arrow_to(self, home: Size?, row: Int) -> Char {
  channel = home else return ' '
  mouth = @layout.mouth_rows[channel]
  if mouth < row { '↑' } else if mouth > row { '↓' } else { ' ' }
}

fn Site.draw(self, edit frame: Frame, column: Int, row: Int, arrow: Char) {
  sign = if @village.old_channel is none { "⌂" } else { "♜" }
  status = if @is_watered { "has {@village.wants} ✓" } else { "wants {@village.wants}" }
  color = if @is_watered { watered } else { thirsty }
  frame.put(column, row, " {sign}{arrow}", Style { color: black, background: color })
  frame.append(" {@village.name} {status} ", Style { color, background: scenery.water, bold: true })
}

fn Picture.draw_overflow(self, edit frame: Frame) {
  rows = frame.rows
  above = @layout.mouth_rows.count(row => row < 0)
  below = @layout.mouth_rows.count(row => row >= rows)
  style = Style { color: black, background: white }
  if above > 0 { frame.put(0, 0, " ↑ {above} more ", style) }
  if below > 0 { frame.put(0, rows - 1, " ↓ {below} more ", style) }
}
