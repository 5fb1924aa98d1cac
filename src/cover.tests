import random { Rng }
import ./geometry { Point }
import /test/plain

// The blocks that a test covers.
const left = block_width
const top = side
const blocks = 2

// Half of the coordinates are at the edge of a tile, and some are outside those that are covered.
fn any_coordinate(edit rng: Rng, limit: Int) -> Int {
  if rng.chance(0.5) { side * rng.below(limit / side) } else { rng.below(limit) }
}

fn any_point(edit rng: Rng) -> Point {
  Point {
    x: any_coordinate(edit rng, (blocks + 2) * block_width),
    y: any_coordinate(edit rng, 4 * side),
  }
}

fn any_layer(edit rng: Rng) -> Layer {
  outline: Shape = match rng.below(3) {
    0 => shape.rectangle(any_point(edit rng), any_point(edit rng))
    1 => :circle(any_point(edit rng), 1 + rng.below(700))
    else => shape.polygon(List.filled_by(3 + rng.below(5), _ => any_point(edit rng)))
  }

  Layer(outline, rng.chance(0.3))
}

// Calls `visit` with a block's pieces, from the bottom up.
fn Cover.each_piece(self, block: Int, visit: fn(Piece)) {
  var next = @lowest(block)
  while next is some(piece) {
    visit(piece)
    next = @above(piece, proof_only(block))
  }
}

// The layers that matter at a pixel, from the bottom up.
fn showing(layers: [Layer], covering: [Int]) -> List<Int> {
  copy covering[covering.find_last_where(at => not layers[at].overprints) else 0..]
}

test "each pixel has the plain version's layers, however few parts may be kept" (seed: u64) {
  var rng = random.new(seed)
  layers = List.filled_by(rng.below(6), _ => any_layer(edit rng))
  var cover = Cover(layers, [0, 10, 1000][rng.below(3)]), done = 0
  rows = [0, rng.below(side), side - 1]
  while done < blocks {
    cover.find(left + done * block_width, top, blocks - done)
    for x in 0..cover.block_count() * block_width {
      for row in rows {
        var found = List<Int>(), expected = List<Int>()
        tile = x / side % block_tiles
        cover.each_piece(x / block_width, piece => if has(piece.tiles(), tile) {
          if ((cover.mask(piece, tile)[row] >> (x % side)) & 1) == 1 { found.push(piece.layer) }
        })

        for number, layer in layers {
          if plain.covers(layer.shape, cover.left + x, top + row) { expected.push(number) }
        }

        expect showing(layers, found) == showing(layers, expected)
      }
    }

    done += cover.block_count()
  }
}

test "a layer that fills a tile hides those under it, unless it overprints" {
  everything = shape.rectangle(Point { x: 0, y: 0 }, Point { x: side, y: side })
  layers = [Layer(everything), Layer(everything), Layer(everything, overprints: true)]
  var cover = Cover(layers), found = List<(Int, Int)>()
  cover.find(0, 0, 1)
  cover.each_piece(0, piece => found.push((piece.layer, piece.part.whole)))
  expect found == [(1, 1), (2, 1)]
}

test "a cover has fewer blocks if they'd have too many parts" {
  line = Layer(shape.rectangle(Point { x: 0, y: 3 }, Point { x: 8 * block_width, y: 4 }))
  (max_parts, expected) = each((1000, 8), (20, 4), (0, 1))
  layers = [line, line]
  var cover = Cover(layers, max_parts)
  cover.find(0, 0, 8)
  expect cover.block_count() == expected
}
