test "reads a yarn from each line that isn't blank" {
  expect parse("\u{feff}#B3202c Holly red\r\n\n  #000000\t Écru noir  ") == [
    Yarn { color: Rgb { red: 0xb3, green: 0x20, blue: 0x2c }, name: "Holly red" },
    Yarn { color: Rgb { red: 0, green: 0, blue: 0 }, name: "Écru noir" },
  ]
}

test "a bad line is named" {
  line = each(
    "red",
    "#ff0000",
    "#ff0000red",
    "red #ff0000",
    "#ff0000 a\u{1b}[2J",
    "#ff0000 a\tb",
    "#ff0000 a\rb",
  )
  expect parse("#000000 Black\n\n{line}") fails :bad_line(3)
}

test "two yarns may share a color, but not a name" {
  expect parse("#000000 Wool\n#000000 Cotton").size == 2
  expect parse("#000000 Wool\n#ffffff Wool") fails :repeated_name(2)
}

test "the stock has from 1 to 65,535 yarns" {
  expect parse(" \n") fails :empty
  full = List.filled_by(65_535, number => "#000000 {number}\n").join("")
  expect parse(full).size == 65_535
  expect parse(full + "#000000 extra") fails :too_many
}
