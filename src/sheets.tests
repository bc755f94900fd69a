import ./samples { xy }

fn refusal(text: Str) -> Text {
  _ = read_spectra(text, ["red"]) catch problem { return problem.message }
  "accepted"
}

fn observer_refusal(text: Str) -> Text {
  _ = read_observer(text) catch problem { return problem.message }
  "accepted"
}

test "black bodies have their published colors" {
  (kelvin, x, y) =
    each((2856.0, 0.4476, 0.4074), (4000.0, 0.3805, 0.3768), (6500.0, 0.3135, 0.3237))
  found = samples.observer().black_body(kelvin) else panic("it glows")
  expect found.distance(xy(x, y)) < 0.0002
}

test "spectra are found by name" {
  spectra = read_spectra("nm, blue, spare, red\n400,1,9,2\n700,3,9,4\n", ["red", "blue"])
  expect spectra.map(curve => curve.area()) == [900.0, 600.0]
}

test "a Swedish spreadsheet's file is read" {
  spectra = read_spectra("\u{feff}våglängd;röd\r\n399,5;0,25\r\n701,5;7,5E-1\r\n", ["röd"])
  expect spectra[0].area() == 151.0
}

test "an observer needs no header" {
  expect read_observer("\u{feff}400,0,0,1\n550,0,1,0\n700,1,0,0\n").y.area() == 150.0
}

test "an observer of the wrong shape or height is refused" {
  expect read_observer("400,0,1\n700,0,1\n") fails Problem {
    message: "expected four columns: the wavelength, x, y and z",
  }

  expect read_observer("400,0,0,1\n550,0,100,0\n700,1,1,0\n") fails Problem {
    message: "the y column must peak near 1, but peaks at 100",
  }
}

test "a mistake in a sheet is named" {
  expect refusal("") == "the file is empty"
  expect refusal("nm,red\n400,1\n") == "at least two wavelengths are needed"
  expect refusal("nm,red\n400,1\n\n410\n") == "line 4: expected 2 cells, but found 1"
  expect refusal("nm,red\n400,1\n410,nan\n") == "line 3: \"nan\" isn't a number"
  expect refusal("nm;red\n400;x\n410;y\n") == "line 2: \"x\" isn't a number"
  expect refusal("nm;red\n400;1\n550;1\n700,5\n") == "line 4: expected 2 cells, but found 1"
  expect refusal(",,\n;;\n") == "the file is empty"
  expect refusal("nm,red\n400,1\n400,1\n") == "line 3: wavelengths must be above 0, and rising"
  expect refusal("nm,red\n0,1\n400,1\n") == "line 2: wavelengths must be above 0, and rising"
  expect refusal("nm,rod\n400,1\n700,1\n") == "no column is named red"
  expect refusal("nm,red,red\n400,1,1\n700,1,1\n") == "more than one column is named red"
}

test "a sheet is accepted exactly when it covers 400 to 700 nm" {
  first = each(1.0, 399.99, 400.0, 400.01, 440.0)
  last = each(610.0, 699.99, 700.0, 700.01, 2500.0)
  rows = "{first},0,0,0\n450,0,0,1\n550,0,1,0\n600,1,0,0\n{last},0,0,0\n"
  expected = if first <= 400.0 and last >= 700.0 {
    "accepted"
  } else {
    "the wavelengths run from {first} to {last} nm, but must cover 400 to 700 nm"
  }

  expect refusal("nm,red,green,blue\n{rows}") == expected
  expect observer_refusal(each("", "nm,x,y,z\n") + rows) == expected
}

// Each column is 1 in the rows that its bits name, so most have their highest value more than once.
test "an observer is accepted exactly when z peaks first, then y, and then x" {
  header = each("", "nm,x,y,z\n", "nm,z,y,x\n")
  (x, y, z) = (each(1..16), each(1..16), each(1..16))
  rows = [0, 1, 2, 3].map(i => "{400 + 100 * i},{(x >> i) & 1},{(y >> i) & 1},{(z >> i) & 1}\n")
  said = observer_refusal(header + rows.join(""))
  if z.trailing_zeros() < y.trailing_zeros() < x.trailing_zeros() {
    expect said == "accepted"
  } else {
    expect said.starts_with("expected the columns in the order nm, x, y, z")
  }
}

// With z in the place of y, y's height is wrong too, but that isn't the mistake.
test "the example's observer is refused for its order in every other one" {
  (a, b, c) = each((1, 3, 2), (2, 1, 3), (2, 3, 1), (3, 1, 2), (3, 2, 1))
  rows = samples.observer_lines(a, b, c)
  expect observer_refusal(rows.join("")).starts_with("expected the columns in the order")
}

// The steps are uneven, and x and z lie partly outside 400 to 700 nm. Under y, the area is 100.
test "areas that are just 5% apart share one scale" {
  (x, z) = (each(0.949, 0.95, 1.05, 1.051), each(0.949, 0.95, 1.05, 1.051))
  observer = read_observer(
    "300,0,0,0\n350,0,0,{z}\n500,0,0,0\n550,0,1,0\n700,0,0,0\n800,{x},0,0\n900,0,0,0\n"
  )
  if 0.95 <= x <= 1.05 and 0.95 <= z <= 1.05 {
    check_one_scale(observer)
  } else {
    expect check_one_scale(observer) fails Problem { .. }
  }
}

table Piece | text: Str {
  comma     | ","
  semicolon | ";"
  digit     | "2"
  space     | " "
  letter    | "å"
  quote     | "\""
  newline   | "\n"
}

// A spreadsheet has to quote a cell that holds the separator, a quote or a line break.
fn saved_row(cells: [Text], separator: Str, quotes_all: Bool) -> Text {
  cells
      .map(cell => {
        needs_quotes = quotes_all or [separator, "\"", "\n"].any(part => cell.contains(part))
        if needs_quotes { "\"" + cell.replace("\"", "\"\"") + "\"" } else { cell }
      })
      .join(separator)
    + "\n"
}

// `gaps` says before which lines there are empty ones, and `hole` which number is then left out.
test "a sheet's numbers are read the same, whatever its headings and empty lines" (
  pieces: [List<Piece>; 4],
  gaps: [Bool; 5],
  quotes_all: Bool,
  hole: u8,
) {
  (separator, mark) = each((",", "."), (";", "."), (";", ","), ("\t", ","), ("|", "."))
  empty_line = each(separator, ",", " ;").repeat(3) + "\n"
  var header = pieces[..].map(own => own.map(piece => piece.text).join(""))
  header[0].add("nm")
  numbers = [[399.5, 0.25, 1.0, -0.5], [550.0, 0.0, 0.0, 0.0], [700.5, 2.5, 0.125, 7.5]]
  (hole_row, hole_column) = (Int(hole) % 3, Int(hole) / 3 % 4)

  var whole = (if gaps[3] { empty_line } else { "" }) + saved_row(header, separator, quotes_all)
  var holed = copy whole, hole_line = 0
  for i, row in numbers {
    if gaps[i] { (whole, holed) = (whole + empty_line, holed + empty_line) }
    var cells = row[..].map(number => "{number}".replace(".", mark))
    whole.add(saved_row(cells, separator, quotes_all))
    if i == hole_row {
      (cells[hole_column], hole_line) = ("", holed.count("\n") + 1)
    }

    holed.add(saved_row(cells, separator, quotes_all))
  }

  if gaps[4] { whole.add(empty_line) }
  sheet = read_sheet(whole)
  expect sheet.headings == header[1..].map(heading => Text(heading.trim()))
  expect sheet.columns == [1, 2, 3].map(column => Curve {
    samples: numbers[..].map(row => Sample { nanometers: row[0], value: row[column] }),
  })

  expect refusal(holed) == "line {hole_line}: \"\" isn't a number"
}

test "space around a number is ignored, even if it's a tab" {
  space = each(" ", "\t")
  text = "nm,red,blue\n400,1,3\n700,3,1\n".replace(",", each(",", ";") + space)
  expect read_spectra(text, ["red"])[0].area() == 600.0
}
