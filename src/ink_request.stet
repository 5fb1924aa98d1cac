// What a design asks of an ink: the settings on its own line, and any nudge, gain and mesh.
import ./angles { Angle }
import ./curve { Curve }
import ./gain { read_gain }
import ./geometry { max_pixels }
import ./mesh { Mesh, read_mesh }
import ./nudge { read_nudge }
import ./png { Dpi }
import ./screen { Dot }
import ./sheet_name { InkName }
import ./values { Mistake, complaint }

const default_lpi = 45.0

// An ink as it was written, before the angles are settled.
pub data InkRequest {
  line: Int,
  name: InkName,
  lpi: F64 = default_lpi,
  angle: Angle? = none,
  dot: Dot = :round,
  curve: Curve = Curve {},
  mesh: Mesh? = none,
}

fn InkRequest.set(edit self, setting: [Str]) {
  match setting {
    ["lpi", lpi] => @lpi = values.number(lpi)
    ["angle", angle] => @angle = values.read_angle(angle)
    ["dot", dot] => @dot = Dot.from_name(dot) else fail complaint("a dot is round, diamond or line")
    else =>
      fail complaint("expected 'lpi N', 'angle N' or 'dot SHAPE', but found '{setting.join(" ")}'")
  }
}

// Takes the words after the ink's name.
pub fn read_ink(line: Int, name: InkName, settings: [Str], dpi: Dpi) -> InkRequest {
  var ink = InkRequest { line, name }, seen = Set<Text>()
  for setting in settings.chunks(2) {
    if not seen.add(setting[0]) { fail complaint("{setting[0]} is given twice") }
    ink.set(setting)
  }

  // A cell needs two pixels across, one for the dot and one for the gap.
  if not (1.0 <= ink.lpi <= F64(dpi) / 2.0) {
    fail complaint("{name} has {ink.lpi} lpi, but it has to be from 1 to half of the dpi")
  }

  // A screen's steps are rounded, which in a wider cell would turn it from its printed angle.
  if F64(dpi) > ink.lpi * F64(max_pixels) {
    fail complaint("{name}'s cells are over {max_pixels.with_commas()} pixels wide")
  }

  ink
}

// The lines that change how an ink's tones are printed. An ink may have one of each.
pub type Adjustment = nudge | gain | mesh

fn InkRequest.has(self, adjustment: Adjustment) -> Bool {
  match adjustment {
    :nudge => @curve.nudge is not none
    :gain => @curve.gain is not none
    :mesh => @mesh is not none
  }
}

// Takes the words after the ink's name.
pub fn InkRequest.adjust(edit self, adjustment: Adjustment, words: [Str]) {
  if @has(adjustment) {
    fail complaint("{@name} already has a {adjustment.name} line")
  }

  match adjustment {
    :nudge => @curve.nudge = read_nudge(words)
    :gain => @curve.gain = read_gain(words)
    :mesh => @mesh = read_mesh(words)
  }
}

// Returns an angle for each ink. A clash is a mistake on the later ink's line.
pub fn settle_angles(inks: [InkRequest]) -> List<Angle> {
  wanted = inks.map(ink => angles.Request { angle: ink.angle, is_line: ink.dot is :line })
  angles.assign(wanted) catch problem {
    fail match problem {
      :same_angle(ink, earlier, turn) => Mistake {
        line: inks[ink].line,
        message: "{inks[earlier].name} already has this angle, or one that's {turn.name} turns from it",
      }
      :too_many_inks(ink) => Mistake { line: inks[ink].line, message: "every angle is taken" }
    }
  }
}
