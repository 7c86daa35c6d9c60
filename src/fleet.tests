const blue = "Blue, 20, 45.5088, -73.5617"

fn describe(contents: Str) -> List<Text> { parse(contents).map(van => "{van.name}: {van.size}") }

test "a line gives a van's name, size and depot" {
  [van] = parse(blue) else panic("one van")
  expect van.name == "Blue" and van.size == 20
  expect van.depot == Place.from_degrees(45.5088, -73.5617)
}

test "blank lines, spaces around fields and an editor's marks are ignored" {
  expect describe("\u{feff}{blue}\r\n \t\r\n\n  Big Red\u{a0},6,-90 ,\t180 \n")
    == ["Blue: 20", "Big Red: 6"]
}

test "a name has up to 12 characters, as a person counts them" {
  letter = each("a", "é", "e\u{301}", "車")
  expect describe("{letter.repeat(12)}, 1, 0, 0") == ["{letter.repeat(12)}: 1"]
  expect parse("{letter.repeat(13)}, 1, 0, 0") fails :bad_line(1, :bad_name)
}

test "a bad line is refused by its number, which counts blank lines" {
  (line, fault) = each(
    ("Blue, 8, 45.5, -73.6", Fault.repeated_name),
    (" Blue , 8, 45.5, -73.6", Fault.repeated_name),
    (" , 6, 45.5, -73.6", Fault.bad_name),
    ("Red, 0, 45.5, -73.6", Fault.bad_size),
    ("Red, 6.5, 45.5, -73.6", Fault.bad_size),
    ("Red, 1000001, 45.5, -73.6", Fault.bad_size),
    ("Red, 6, 91, -73.6", Fault.bad_depot),
    ("Red, 6, 45.5, -181", Fault.bad_depot),
    ("Red, 6, nan, -73.6", Fault.bad_depot),
    ("Red, 6, 45.5,", Fault.bad_depot),
    ("Red, 6, 45.5", Fault.fields),
    ("Red, 6, 45.5, -73.6,", Fault.fields),
  )
  expect parse("{blue}\n\n{line}\n") fails BadFile.bad_line(3, fault)
}

expect parse(each("", " \n\n")) fails :no_vans
