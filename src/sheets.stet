// Reads curves from CSV files whose first column is the wavelength in nanometers.
import csv
import ./problem { Problem }
import ./spectrum { Curve, Observer, Sample }

// Light past a file's ends counts as none, so a file has to cover at least this range.
const first_needed_nm = 400.0
const last_needed_nm = 700.0

const separators: List<csv.Separator> = [',', ';', '\t', '|']

// A spreadsheet saves an empty row as just its separators.
const filler = ascii_set(",; \t")

// `columns` and `headings` leave out the wavelength. There are no headings if the first row is
// data.
type Sheet { headings: List<Text>, columns: List<Curve> }

type Line { number: Int, cells: List<Text> }

fn read_lines(text: Str, separator: csv.Separator) -> List<Line> {
  var reader = csv.reader(text, separator), lines = List<Line>()
  while reader.next() {
    cells = reader.row.map(cell => Text(cell.trim()))
    if cells.all(cell => cell.trim_chars(filler).is_empty()) { continue }
    lines.push(Line { number: reader.line, cells })
  }

  lines
}

// A spreadsheet with Swedish settings puts semicolons between cells, and writes 0.5 as 0,5.
fn parse_number(cell: Str, separator: csv.Separator) -> F64? {
  if separator == ',' { cell.to_float() } else { cell.replace(",", ".").to_float() }
}

// How many lines start with two numbers, before any that can't be split at this separator.
fn count_number_lines(text: Str, separator: csv.Separator) -> Int {
  var reader = csv.reader(text, separator), count = 0
  while reader.next() catch _ { false } {
    [first, second, ..] = reader.row else continue
    if [first, second].all(cell => parse_number(cell.trim(), separator) is not none) { count += 1 }
  }

  count
}

// The numbers decide, since a heading can hold anything. A file with none is going to be refused,
// and the guess only words that.
fn find_separator(text: Str) -> csv.Separator {
  counts = separators.map(separator => count_number_lines(text, separator))
  best = counts.find_max_by(count => count) else panic("there are separators")
  if counts[best] > 0 { separators[best] } else { csv.guess_separator(text) }
}

fn Line.problem(self, message: Str) -> Problem { Problem { message: "line {@number}: {message}" } }

fn check_range(curve: Curve) {
  (first, last) = (curve.samples[0].nanometers, curve.samples[curve.samples.size - 1].nanometers)
  if not (first <= first_needed_nm and last >= last_needed_nm) {
    fail Problem {
      message: "the wavelengths run from {first} to {last} nm, but must cover "
        + "{first_needed_nm} to {last_needed_nm} nm",
    }
  }
}

fn read_sheet(text: Str) -> Sheet {
  claim if succeeds {
    every curve in result.columns { curve.covers_visible_light() }
  }

  separator = find_separator(text)
  lines = read_lines(text, separator) catch e { fail Problem { message: "{e}" } }
  first = lines.first() else fail Problem { message: "the file is empty" }
  has_header = parse_number(first.cells[0], separator) is none
  body = if has_header { lines[1..] } else { lines[..] }
  if body.size < 2 {
    fail Problem { message: "at least two wavelengths are needed" }
  }

  var columns = List.filled(first.cells.size - 1, List<Sample>()), previous = 0.0
  for line in body {
    if line.cells.size != first.cells.size {
      fail line.problem("expected {first.cells.size} cells, but found {line.cells.size}")
    }

    numbers = line.cells.map(
      cell => parse_number(cell, separator) else fail line.problem("\"{cell}\" isn't a number")
    )
    nanometers = numbers[0]
    if nanometers <= previous { fail line.problem("wavelengths must be above 0, and rising") }
    previous = nanometers
    for i, value in numbers[1..] { columns[i].push(Sample { nanometers, value }) }
  }

  curves = columns.map(samples => Curve { samples })
  for curve in curves { check_range(curve) }
  Sheet { headings: if has_header { copy first.cells[1..] } else { [] }, columns: curves }
}

// The columns go by position, since the CIE publishes its tables without a header.
pub fn read_observer(text: Str) -> Observer {
  claim if succeeds {
    result.covers_visible_light() and result.has_peaks_in_order()
  }

  sheet = read_sheet(text)
  [x, y, z] = sheet.columns
    else fail Problem { message: "expected four columns: the wavelength, x, y and z" }

  // This comes before the height of y's peak, which columns in the wrong order can break as well.
  (x_nm, y_nm, z_nm) = (x.peak().nanometers, y.peak().nanometers, z.peak().nanometers)
  if not (z_nm < y_nm < x_nm) {
    fail Problem {
      message: "expected the columns in the order nm, x, y, z, where z peaks at a shorter "
        + "wavelength than y, and y than x, but x peaks at {x_nm} nm, y at {y_nm} nm and z at "
        + "{z_nm} nm",
    }
  }

  // If y were taller or shorter, every brightness would be wrong, even where the colors were right.
  peak = y.peak().value
  if not (0.9 <= peak <= 1.1) {
    fail Problem { message: "the y column must peak near 1, but peaks at {peak}" }
  }

  Observer { x, y, z }
}

// White light with the same power at each wavelength has equal X, Y and Z. If the columns don't say
// so, every color that's given as x:y is missed.
pub fn check_one_scale(observer: Observer) {
  claim succeeds == observer.has_one_scale()

  (x, y, z) = (observer.x.area(), observer.y.area(), observer.z.area())
  if not (0.95 <= x / y <= 1.05 and 0.95 <= z / y <= 1.05) {
    fail Problem {
      message: "the columns must share one scale, so the areas under x and z must be within 5% of "
        + "that under y, but they're {x.to_fixed(3)} for x, {y.to_fixed(3)} for y and "
        + "{z.to_fixed(3)} for z",
    }
  }
}

// Returns the spectrum under each of the names, in the order of `names`.
pub fn read_spectra(text: Str, names: [Text]) -> List<Curve> {
  claim if succeeds {
    every spectrum in result { spectrum.covers_visible_light() }
  }

  sheet = read_sheet(text)
  names.map(name => {
    index = sheet.headings.find(name) else fail Problem { message: "no column is named {name}" }
    if sheet.headings[index + 1..].has(name) {
      fail Problem { message: "more than one column is named {name}" }
    }

    sheet.columns[index]
  })
}
