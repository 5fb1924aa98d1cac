// Runs that share a folder. These tests run the real main on a simulated machine.
import server/scenarios { check_concurrent }
import ./main

fn flat_design(inks: [Text], percent: Int) -> Text {
  declared = inks.map(ink => "ink {ink} lpi 25\n").join("")
  tones = inks.map(ink => " {ink} {percent}%").join("")
  "sheet 8 x 8 px at 100 dpi\n{declared}rectangle 0,0 8,8\nflat{tones}\n"
}

// That's more than are written together.
const nine_inks: List<Text> = ["a", "b", "c", "d", "e", "f", "g", "h", "i"]

test "two runs with the same nine inks leave one run's sheets" with scenarios {
  (light, dark) = (flat_design(nine_inks, 30), flat_design(nine_inks, 60))
  scenarios.run(main.main, autostart: false, files: [("light", light), ("dark", dark)], () => {
    check_concurrent("light out", "dark out")
  })
}
