test "an ink's sheet is known by its name, and by each start of that" {
  name = of_ink(read_ink_name(each("a", "sky-2_b", "png")))
  for size in 1..=name.size {
    expect is_start(name[..size])
    expect is_whole(name[..size]) == (size == name.size)
  }
}

test "other names aren't a sheet's, nor the start of one" {
  name =
    each("", ".png", "Red.png", "my photo.png", "red.txt", "red.png.txt", "red.pngs", "a.b.png")
  expect not is_whole(name) and not is_start(name)
}
