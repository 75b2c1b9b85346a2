// Lays out a town: blocks of lots on a grid of streets, which is bent so that it looks grown.
pub module

import math { pi }
import extra/perlin

pub type Count = Int where it >= 1, "must be at least 1"

// A lot's place on the grid. Each lot has one house and one meter.
pub data Lot { column: Int, row: Int }

// Metres from the town's centre.
pub data Point { east: F64, north: F64 }

// A block is two rows of lots, back to back.
const block_columns = 6
const block_rows = 2
const lot_width = 20.0
const lot_depth = 28.0
const street_width = 12.0
const block_width = F64(block_columns) * lot_width + street_width
const block_depth = F64(block_rows) * lot_depth + street_width

// How far the town's edge may be from a circle, as a share of its radius.
const edge_roughness = 0.25

// Streets move by up to this many metres, which is too little for them to cross.
const bend = 45.0

pub type Streets { edge: perlin.Noise, bend_east: perlin.Noise, bend_north: perlin.Noise }

pub fn Streets.new(seed: u64) -> Streets {
  Streets {
    edge: perlin.Noise { grid_spacing: 1.4, seed },
    bend_east: perlin.Noise { grid_spacing: 1300.0, seed: seed +% 1 },
    bend_north: perlin.Noise { grid_spacing: 1300.0, seed: seed +% 2 },
  }
}

// Returns this many lots, filling whole blocks from the centre outward.
pub fn Streets.lots(self, count: Count) -> List<Lot> {
  var lots = List<Lot>()
  lots.reserve(count)
  for (block_column, block_row) in @nearest_blocks(count.ceil_div(block_columns * block_rows)) {
    for at in 0..min(block_columns * block_rows, count - lots.size) {
      lots.push(Lot {
        column: block_column * block_columns + at / block_rows,
        row: block_row * block_rows + at % block_rows,
      })
    }
  }

  lots
}

fn Streets.nearest_blocks(self, count: Count) -> List<(Int, Int)> {
  // Twice a round town's radius leaves room for the roughest edge.
  reach = 2.0 * (F64(count) * block_width * block_depth / pi).sqrt()
  columns = (reach / block_width).ceil().to_int() else panic("the count is finite")
  rows = (reach / block_depth).ceil().to_int() else panic("the count is finite")

  var blocks = List<(F64, Int, Int)>()
  for column in -columns..=columns {
    for row in -rows..=rows {
      blocks.push((@remoteness(F64(column) * block_width, F64(row) * block_depth), column, row))
    }
  }

  blocks.sort_by(block => block.0)
  blocks[..count].map(((_, column, row)) => (column, row))
}

// The distance from the centre, stretched by direction to give the town an uneven edge.
fn Streets.remoteness(self, x: F64, y: F64) -> F64 {
  distance = (x * x + y * y).sqrt()
  if distance == 0.0 { return 0.0 }
  distance / (1.0 + edge_roughness * @edge.sample(x / distance, y / distance))
}

pub fn Lot.block(self) -> (Int, Int) {
  (@column.floor_div(block_columns), @row.floor_div(block_rows))
}

// The street that the lot faces, counted northward. The rows on both its sides share it.
pub fn Lot.street(self) -> Int { (@row + 1).floor_div(block_rows) }

// A point in a lot, where `across` and `up` run from 0 to 1 from its south-west corner.
pub fn Streets.point_in(self, lot: Lot, across: F64, up: F64) -> Point {
  (block_column, block_row) = lot.block()
  @bent(
    (F64(lot.column) + across) * lot_width + F64(block_column) * street_width,
    (F64(lot.row) + up) * lot_depth + F64(block_row) * street_width,
  )
}

pub fn Streets.centre(self, lot: Lot) -> Point { @point_in(lot, 0.5, 0.5) }

// Where the lots around this one's south-west corner meet, if each has its half of the street.
pub fn Streets.junction(self, column: Int, row: Int) -> Point {
  across = if column.floor_mod(block_columns) == 0 { -street_width / 2.0 / lot_width } else { 0.0 }
  up = if row.floor_mod(block_rows) == 0 { -street_width / 2.0 / lot_depth } else { 0.0 }
  @point_in(Lot { column, row }, across, up)
}

// Takes a point of the straight grid, whose origin is a corner of the central block.
fn Streets.bent(self, x: F64, y: F64) -> Point {
  Point {
    east: x - block_width / 2.0 + bend * @bend_east.sample(x, y),
    north: y - block_depth / 2.0 + bend * @bend_north.sample(x, y),
  }
}
