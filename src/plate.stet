// A plate is all that a design says about one ink.
//
// The specs here say which pixels it inks, one at a time, and the lemmas are the rules that follow.
import ./cover { Layer, hides }
import ./curve { Curve, curve_never_falls, nudge_moves_coverage_one_way }
import ./fill { Fill, over }
import ./mesh { Mesh, more_coverage_is_never_held_lighter }
import ./nudge { Nudge }
import ./ramp { darker_stops_never_shade_lighter, level_stretch_gives_its_tone }
import ./screen { Screen }
import ./tone { Tone, solid }

// It has a fill for each layer.
pub data Plate { screen: Screen, fills: List<Fill>, curve: Curve = Curve {}, mesh: Mesh? = none }

// A pixel's tone once the first `count` layers have been painted.
pub spec fn tone_after(layers: [Layer], fills: [Fill], count: Int, x: Int, y: Int) -> Int {
  require 0 <= count <= layers.size, layers.size == fills.size
  decreases count

  claim 0 <= result <= solid

  if count == 0 { return 0 }
  (layer, under) = (layers[count - 1], tone_after(layers, fills, count - 1, x, y))
  if not layer.shape.covers(x, y) { return under }
  over(fills[count - 1].tone_at(x, y), under, layer.overprints)
}

// A tone's coverage, before any mesh.
pub spec fn Plate.corrected(self, tone: Tone) -> Tone { @curve.coverage_at(tone) }

// What a pixel's threshold is compared with. The mesh applies after the curve.
pub spec fn Plate.coverage(self, tone: Tone, x: Int, y: Int) -> Tone {
  if @mesh is some(mesh) { mesh.held(@screen, @corrected(tone), x, y) } else { @corrected(tone) }
}

// True if the pixel in column x and row y is inked.
pub spec fn Plate.inks(self, layers: [Layer], x: Int, y: Int) -> Bool {
  require layers.size == @fills.size

  @screen.threshold_at(x, y) < @coverage(Tone(tone_after(layers, @fills, layers.size, x, y)), x, y)
}

// A pixel is clear if each layer that covers it asks for no ink. Those under `lowest` don't count
// if that one hides them.
pub proof fn no_ink_stays_clear(layers: [Layer], plate: Plate, lowest: Int, x: Int, y: Int) {
  require layers.size == plate.fills.size
  require lowest == 0 or 0 <= lowest < layers.size and hides(layers[lowest], x, y)
  require every at in lowest..layers.size {
    if layers[at].shape.covers(x, y) { plate.fills[at].asks_for(0, x, y) }
  }

  claim not plate.inks(layers, x, y)

  // A fade between stops at 0% is 0% all the way.
  prove every at in lowest..layers.size {
    if layers[at].shape.covers(x, y) { plate.fills[at].tone_at(x, y) == 0 }
  } by {
    level_fill_gives_its_tone(plate.fills[at], 0, x, y)
  }

  prove every count in lowest + 1..layers.size + 1 {
    tone_after(layers, plate.fills, count, x, y) == 0
  }
}

// A pixel is inked if a layer asks for full strength there, unless a later one replaces it.
pub proof fn full_strength_is_solid(layers: [Layer], plate: Plate, layer: Int, x: Int, y: Int) {
  require layers.size == plate.fills.size, 0 <= layer < layers.size
  require layers[layer].shape.covers(x, y), plate.fills[layer].asks_for(solid, x, y)
  require every at in layer + 1..layers.size { not hides(layers[at], x, y) }

  claim plate.inks(layers, x, y)

  // A fade between stops at 100% is 100% all the way, and overprinting never lightens it.
  level_fill_gives_its_tone(plate.fills[layer], solid, x, y)
  prove every count in layer + 1..layers.size + 1 {
    tone_after(layers, plate.fills, count, x, y) == solid
  }
}

// With the same screen, curve, mesh and shapes, darkening any colors and stops takes ink from no
// pixel.
pub proof fn darker_plate_keeps_ink(layers: [Layer], light: Plate, dark: Plate, x: Int, y: Int) {
  require light.screen == dark.screen, light.curve == dark.curve, light.mesh == dark.mesh
  require layers.size == light.fills.size, layers.size == dark.fills.size
  require every at in 0..layers.size { dark.fills[at].darkens(light.fills[at]) }

  claim if light.inks(layers, x, y) { dark.inks(layers, x, y) }

  prove every at in 0..layers.size {
    light.fills[at].tone_at(x, y) <= dark.fills[at].tone_at(x, y)
  } by {
    darker_fill_is_never_lighter(light.fills[at], dark.fills[at], x, y)
  }

  prove every count in 0..layers.size + 1 {
    tone_after(layers, light.fills, count, x, y) <= tone_after(layers, dark.fills, count, x, y)
  }

  lighter = Tone(tone_after(layers, light.fills, layers.size, x, y))
  darker = Tone(tone_after(layers, dark.fills, layers.size, x, y))
  curve_never_falls(dark.curve, lighter, darker)
  if dark.mesh is some(mesh) {
    more_coverage_is_never_held_lighter(
      mesh,
      dark.screen,
      dark.corrected(lighter),
      dark.corrected(darker),
      x,
      y,
    )
  }
}

// Nudging an ink darker takes ink from no pixel, and nudging it lighter adds ink to none.
pub proof fn nudge_moves_ink_one_way(layers: [Layer], plate: Plate, nudge: Nudge, x: Int, y: Int) {
  require layers.size == plate.fills.size, plate.curve.nudge is none

  spec nudged = Plate { ..plate, curve: Curve { ..plate.curve, nudge } }
  claim if nudge.direction is :darker and plate.inks(layers, x, y) { nudged.inks(layers, x, y) }
  claim if nudge.direction is :lighter and nudged.inks(layers, x, y) { plate.inks(layers, x, y) }

  tone = Tone(tone_after(layers, plate.fills, layers.size, x, y))
  nudge_moves_coverage_one_way(plate.curve, nudge, tone)

  // A mesh keeps the two coverages in order, whichever is the higher.
  if plate.mesh is some(mesh) {
    (before, after) = (plate.corrected(tone), nudged.corrected(tone))
    more_coverage_is_never_held_lighter(mesh, plate.screen, before, after, x, y)
    more_coverage_is_never_held_lighter(mesh, plate.screen, after, before, x, y)
  }
}

proof fn level_fill_gives_its_tone(fill: Fill, tone: Int, x: Int, y: Int) {
  claim if fill.asks_for(tone, x, y) { fill.tone_at(x, y) == tone }

  // A flat color is its tone, so only a gradient needs an argument.
  if fill is :graded(gradient, ramp) and fill.asks_for(tone, x, y) {
    level_stretch_gives_its_tone(ramp, tone, gradient.position_at(x, y))
  }
}

proof fn darker_fill_is_never_lighter(light: Fill, dark: Fill, x: Int, y: Int) {
  require dark.darkens(light)

  claim light.tone_at(x, y) <= dark.tone_at(x, y)

  if light is :graded(gradient, lighter) and dark is :graded(_, ramp) {
    darker_stops_never_shade_lighter(lighter, ramp, gradient.position_at(x, y))
  }
}
