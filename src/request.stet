// Reads the whites, temperatures and brightnesses that the command line asks for.
import ./color { Color }
import ./problem { Problem }
import ./spectrum { Observer }

const max_rows = 1_000_000

pub data White { name: Text, color: Color }

// The table has a row for each white at each brightness, and at each of the housing's temperatures
// if there are any.
pub data Request { whites: List<White>, temperatures: List<Int>, brightnesses: List<F64> }

type Count = Int where 1 <= it <= max_rows

// What one option asks for. A range isn't listed until all the options have been counted.
type WhiteOption = color(White) | kelvins(first: Int, step: Int, count: Count)
type LumensOption { first: F64, last: F64, count: Count }
type HousingOption { first: Int, step: Int, count: Count }

const with_housing = "--white, --housing and --lumens"

fn too_many_rows(options: Str = "--white and --lumens") -> Problem {
  Problem { message: "{options} ask for more than {max_rows} rows" }
}

// A range with more digits than an Int holds is too large, and not malformed.
fn refuse_if_huge(text: Str) {
  is_number = not text.is_empty() and text.bytes.all(byte => byte.is_digit())
  if is_number and text.to_int() is none { fail too_many_rows() }
}

fn parse_kelvin(text: Str) -> Int? {
  kelvin = try text.trim_suffix("K").to_int()
  if kelvin > 0 { kelvin } else { none }
}

// Reads 2700K, or a range such as 2700K..6500K+100, whose steps have to land on its end.
fn parse_kelvins(text: Str) -> WhiteOption? {
  (first_text, rest) = text.cut_text("..")
  first = try parse_kelvin(first_text)
  (last_text, step_text) = (rest else return :kelvins(first, 1, 1)).cut('+')
  step = try parse_kelvin(try step_text)
  refuse_if_huge(last_text.trim_suffix("K"))
  last = try parse_kelvin(last_text)
  if last < first or (last - first) % step != 0 { return none }
  :kelvins(first, step, Count.of((last - first) / step + 1) else fail too_many_rows())
}

fn parse_white(text: Str) -> WhiteOption? {
  if text.cut(':') is (x, some(y)) {
    return :color(White {
      name: text,
      color: try Color.from_xy(try x.to_float(), try y.to_float()),
    })
  }

  parse_kelvins(text)
}

fn WhiteOption.count(self) -> Count {
  match self {
    :color(_) => 1
    :kelvins(_, _, count) => count
  }
}

fn WhiteOption.list(self, observer: Observer) -> List<White> {
  match self {
    :color(white) => [white]
    :kelvins(first, step, count) => List.filled_by(count, i => {
      kelvin = first + i * step
      color = observer.black_body(F64(kelvin))
        else fail Problem { message: "--white: a black body at {kelvin}K gives no visible light" }
      White { name: "{kelvin}K", color }
    })
  }
}

// Returns the whites in the order given, each once.
fn list_whites(options: [WhiteOption], observer: Observer) -> List<White> {
  claim if succeeds { result.size <= options.sum(option => Int(option.count())) }

  var all_whites = options.flat_map(option => option.list(observer))
  var names = Set<Text>()
  all_whites.retain(white => names.add(white.name))
  all_whites
}

// Reads 60, or a rising range such as -20..85+5, whose steps have to land on its end.
fn parse_housing(text: Str) -> HousingOption? {
  (first_text, rest) = text.cut_text("..")
  first = try first_text.to_int()
  (last_text, step_text) = (rest else return HousingOption { first, step: 1, count: 1 }).cut('+')
  (last, step) = (try last_text.to_int(), try (try step_text).to_int())
  span = i128(last) - i128(first)
  if span <= 0 or step <= 0 or span % step != 0 { return none }
  HousingOption {
    first,
    step,
    count: Count.of(span / step + 1) else fail too_many_rows(with_housing),
  }
}

fn HousingOption.list(self) -> List<Int> {
  List.filled_by(@count, i => Int(i128(@first) + i128(i) * i128(@step)))
}

// Returns the temperatures from the coldest to the hottest, each once.
fn list_temperatures(options: [HousingOption]) -> List<Int> {
  claim result.size <= options.sum(option => Int(option.count))
  claim every i in 1..result.size { result[i - 1] < result[i] }

  var temperatures = options.flat_map(option => option.list())
  temperatures.sort()
  temperatures.dedup()
  temperatures
}

fn parse_lumens(text: Str) -> F64? {
  lumens = try text.to_float()
  if lumens >= F64.smallest_normal() { lumens } else { none }  // Anything less is as good as 0.
}

// Reads 800, or a range such as 5..800/32.
fn parse_brightness(text: Str) -> LumensOption? {
  (first_text, rest) = text.cut_text("..")
  first = try parse_lumens(first_text)
  (last_text, count_text) =
    (rest else return LumensOption { first, last: first, count: 1 }).cut('/')
  last = try parse_lumens(last_text)
  refuse_if_huge(try count_text)
  count = try (try count_text).to_int()
  if last <= first or count < 2 { return none }
  LumensOption { first, last, count: Count.of(count) else fail too_many_rows() }
}

// The steps have equal ratios, which look evenly spaced.
fn LumensOption.list(self) -> List<F64> {
  if @count == 1 { return [@first] }
  List.filled_by(@count, i => {
    share = F64(i) / F64(@count - 1)
    @first.pow(1.0 - share) * @last.pow(share)
  })
}

// Returns the brightnesses from the dimmest to the brightest, each once.
fn list_brightnesses(options: [LumensOption]) -> List<F64> {
  claim result.size <= options.sum(option => Int(option.count))
  claim every later in 0..result.size {
    every earlier in 0..later { not (result[later] < result[earlier]) }
  }

  var all_lumens = options.flat_map(option => option.list())
  all_lumens.sort()

  // The middle of 5..500/3 is 50 only to within floating-point rounding.
  var distinct_lumens = List<F64>()
  for lumens in all_lumens {
    if distinct_lumens.last() is some(last) and lumens <= last * (1.0 + 1e-12) { continue }
    distinct_lumens.push(lumens)
  }

  distinct_lumens
}

// Repeats count, since they can't be found without listing them.
fn check_size(whites: [WhiteOption], housings: [HousingOption], lumens: [LumensOption]) {
  white_count = whites.sum(option => Int(option.count()))
  brightness_count = lumens.sum(option => Int(option.count))
  temperature_count = housings.sum(option => Int(option.count))
  rows_per_temperature = i128(white_count) * i128(brightness_count)
  if rows_per_temperature > max_rows { fail too_many_rows() }
  if rows_per_temperature * i128(temperature_count) > max_rows { fail too_many_rows(with_housing) }
}

pub fn parse(
  white_texts: [Text],
  lumens_texts: [Text],
  housing_texts: [Text],
  observer: Observer,
) -> Request {
  claim if succeeds {
    every later in 0..result.brightnesses.size {
      every earlier in 0..later {
        not (result.brightnesses[later] < result.brightnesses[earlier])
      }
    }
  }

  claim if succeeds {
    every i in 1..result.temperatures.size { result.temperatures[i - 1] < result.temperatures[i] }
  }

  claim if succeeds { result.whites.size * result.brightnesses.size <= 1_000_000 }
  claim if succeeds {
    result.whites.size * result.brightnesses.size * result.temperatures.size <= 1_000_000
  }

  // Nothing is listed until the size of the whole request has been checked.
  claim before list_whites(listed, _) { check_size(whites: listed) returned _ }
  claim before list_temperatures(listed) { check_size(housings: listed) returned _ }
  claim before list_brightnesses(listed) { check_size(lumens: listed) returned _ }

  whites = white_texts.map(text => parse_white(text) else fail Problem {
    message: "--white {text}: expected a temperature (2700K), a range whose steps land on its end "
      + "(2700K..6500K+100), or an x:y color (0.3127:0.3290)",
  })

  lumens = lumens_texts.map(text => parse_brightness(text) else fail Problem {
    message: "--lumens {text}: expected a number above 0 (800), or a rising range and its number "
      + "of steps (5..800/32)",
  })

  housings = housing_texts.map(text => parse_housing(text) else fail Problem {
    message: "--housing {text}: expected whole degrees Celsius (60), or a rising range whose steps "
      + "land on its end (-20..85+5)",
  })

  check_size(whites, housings, lumens)
  request = Request {
    whites: list_whites(whites, observer),
    temperatures: list_temperatures(housings),
    brightnesses: list_brightnesses(lumens),
  }

  proof product_is_no_larger(
    request.whites.size * request.brightnesses.size,
    request.temperatures.size,
    whites.sum(option => Int(option.count())) * lumens.sum(option => Int(option.count)),
    housings.sum(option => Int(option.count)),
  )
  request
}

proof fn product_is_no_larger(a: Int, b: Int, most_a: Int, most_b: Int) {
  require 0 <= a <= most_a, 0 <= b <= most_b
  claim a * b <= most_a * most_b
}
