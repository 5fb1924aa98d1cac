test "lengths go to the nearest pixel" {
  expect Ruler("in", 300).point("1.5,-0.002") == Point { x: 450, y: -1 }
  expect Ruler("mm", 600).extent("210") == 4961
  expect Ruler("px", 600).extent("4194304") == max_pixels
}

test "lengths that are refused" {
  ruler = Ruler("in", 100)
  expect ruler.extent("0.004") fails Complaint { message: "0.004 is less than a pixel" }
  expect ruler.extent("1e308") fails Complaint { message: "1e308 is more than 4,194,304 pixels" }
  expect ruler.extent("nan") fails Complaint { message: "expected a number, but found 'nan'" }
  expect ruler.point(each("1", "1,", ",1", "1,2,3", "-41944,0")) fails Complaint { .. }
  expect Ruler("cm", 100) fails Complaint { message: "expected in, mm or px, but found 'cm'" }
}

test read_tone {
  "0%"    => 0
  "12.5%" => 4096
  "100%"  => solid
}

test read_position {
  "0%"   => 0
  "100%" => 16_777_216
}

test "percentages that are refused" {
  expect read_tone(each("50", "%", "-1%", "100.001%", "nan%", "5%%")) fails Complaint { .. }
}

type Thousandths = Int where 0 <= it <= 100_000

fn percent(n: Thousandths) -> Text { "{n / 1000}.{(n % 1000).zero_pad(3)}%" }

test "a higher percentage is never a lighter tone" (a: Thousandths, b: Thousandths) {
  expect read_tone(percent(min(a, b))) <= read_tone(percent(max(a, b)))
}

test "a percentage goes to the nearest tenth, and up from halfway" {
  for thousandths in 0..=100_000 by 5 {
    expect read_tenths(percent(Thousandths(thousandths)), 0, 100) == (thousandths + 50) / 100
  }
}

test "it's rounded before it's checked" {
  expect (read_tenths("-0.04%", 0, 30), read_tenths("30.04%", 0, 30)) == (0, 300)
  expect read_tenths(each("-0.05%", "30.05%", "1e308%", "nan%", "5"), 0, 30) fails Complaint { .. }
}

test "a percentage in tenths has the same tone as in a color" {
  for tenths in 0..=1000 {
    expect tone.of_tenths(tenths) == read_tone(percent(100 * tenths))
  }
}

test read_angle {
  "22.5"  => 225
  "18.43" => 184
  "-15"   => 3450
  "360"   => 0
}

expect read_angle("361") fails Complaint { .. }
