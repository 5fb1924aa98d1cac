import random { Rng }
import ./geometry { Point }
import /test/plain

// The tiles that a test covers.
const left = 2 * side
const top = side
const tiles = 4

// Half of the coordinates are at the edge of a tile, and some are outside those that are covered.
fn any_coordinate(edit rng: Rng, tile_count: Int) -> Int {
  if rng.chance(0.5) { side * rng.below(tile_count) } else { rng.below(side * tile_count) }
}

fn any_point(edit rng: Rng) -> Point {
  Point { x: any_coordinate(edit rng, tiles + 4), y: any_coordinate(edit rng, 4) }
}

fn any_layer(edit rng: Rng) -> Layer {
  outline: Shape = match rng.below(3) {
    0 => shape.rectangle(any_point(edit rng), any_point(edit rng))
    1 => :circle(any_point(edit rng), 1 + rng.below(100))
    else => :polygon(List.filled_by(3 + rng.below(5), _ => any_point(edit rng)))
  }

  Layer(outline, rng.chance(0.3))
}

// The layers that matter at a pixel, from the bottom up.
fn showing(layers: [Layer], covering: [Int]) -> List<Int> {
  copy covering[covering.find_last_where(at => not layers[at].overprints) else 0..]
}

test "each pixel has the plain version's layers, however few pieces may be kept" (seed: u64) {
  var rng = random.new(seed)
  layers = List.filled_by(rng.below(6), _ => any_layer(edit rng))
  var cover = Cover(layers, [0, 5, 100][rng.below(3)]), done = 0
  while done < tiles {
    cover.find(left + done * side, top, tiles - done)
    for at in 0..cover.tile_count() * side * side {
      (x, row) = (at / side, at % side)
      var found = List<Int>(), expected = List<Int>()
      cover.each_piece(x / side, piece => {
        if ((cover.mask(piece)[row] >> (x % side)) & 1) == 1 { found.push(piece.layer) }
      })

      for number, layer in layers {
        if plain.covers(layer.shape, cover.left + x, top + row) { expected.push(number) }
      }

      expect showing(layers, found) == showing(layers, expected)
    }

    done += cover.tile_count()
  }
}

test "a layer that fills a tile hides those under it, unless it overprints" {
  everything = shape.rectangle(Point { x: 0, y: 0 }, Point { x: side, y: side })
  layers = [Layer(everything), Layer(everything), Layer(everything, overprints: true)]
  var cover = Cover(layers), found = List<Int>()
  cover.find(0, 0, 1)
  cover.each_piece(0, piece => if piece.is_whole() { found.push(piece.layer) })
  expect found == [1, 2]
}

test "a cover has fewer tiles if they'd have too many pieces" {
  line = Layer(shape.rectangle(Point { x: 0, y: 3 }, Point { x: 8 * side, y: 4 }))
  (max_pieces, expected) = each((100, 8), (10, 4), (0, 1))
  layers = [line, line]
  var cover = Cover(layers, max_pieces)
  cover.find(0, 0, 8)
  expect cover.tile_count() == expected
}
