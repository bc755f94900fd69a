// Reads the whites and brightnesses that the command line asks for.
import ./color { Color }
import ./problem { Problem }
import ./spectrum { Observer }

pub data White { name: Text, color: Color }

fn parse_kelvin(text: Str) -> Int? {
  kelvin = try text.trim_suffix("K").to_int()
  if kelvin > 0 { kelvin } else { none }
}

// Reads 2700K, or a range such as 2700K..6500K+100, whose steps have to land on its end.
fn parse_kelvins(text: Str) -> List<Int>? {
  (first_text, rest) = text.cut_text("..")
  first = try parse_kelvin(first_text)
  (last_text, step_text) = (rest else return [first]).cut('+')
  last = try parse_kelvin(last_text)
  step = try parse_kelvin(try step_text)
  if last < first or (last - first) % step != 0 { return none }
  count = try Size.of((last - first) / step + 1)
  List.filled_by(count, i => first + i * step)
}

fn parse_white(text: Str, observer: Observer) -> List<White>? {
  if text.cut(':') is (x, some(y)) {
    return [White { name: text, color: try Color.from_xy(try x.to_float(), try y.to_float()) }]
  }

  (try parse_kelvins(text)).map(kelvin => {
    color = observer.black_body(F64(kelvin))
      else fail Problem { message: "--white: a black body at {kelvin}K gives no visible light" }
    White { name: "{kelvin}K", color }
  })
}

// Returns the whites in the order given, each once.
pub fn whites(texts: [Text], observer: Observer) -> List<White> {
  var all_whites = texts.flat_map(text => parse_white(text, observer) else fail Problem {
    message: "--white {text}: expected a temperature (2700K), a range whose steps land on its end "
      + "(2700K..6500K+100), or an x:y color (0.3127:0.3290)",
  })

  var names = Set<Text>()
  all_whites.retain(white => names.add(white.name))
  all_whites
}

fn parse_lumens(text: Str) -> F64? {
  lumens = try text.to_float()
  if lumens >= F64.smallest_normal() { lumens } else { none }  // Anything less is as good as 0.
}

// Reads 800, or a range such as 5..800/32. Its steps have equal ratios, which look evenly spaced.
fn parse_brightness(text: Str) -> List<F64>? {
  (first_text, rest) = text.cut_text("..")
  first = try parse_lumens(first_text)
  (last_text, count_text) = (rest else return [first]).cut('/')
  last = try parse_lumens(last_text)
  count = try Size.of(try (try count_text).to_int())
  if last <= first or count < 2 { return none }
  List.filled_by(count, i => {
    share = F64(i) / F64(count - 1)
    first.pow(1.0 - share) * last.pow(share)
  })
}

// Returns the brightnesses from the dimmest to the brightest, each once.
pub fn brightnesses(texts: [Text]) -> List<F64> {
  claim if succeeds {
    every later in 0..result.size {
      every earlier in 0..later { not (result[later] < result[earlier]) }
    }
  }

  var all_lumens = texts.flat_map(text => parse_brightness(text) else fail Problem {
    message: "--lumens {text}: expected a number above 0 (800), or a rising range and its number "
      + "of steps (5..800/32)",
  })

  all_lumens.sort()

  // The middle of 5..500/3 is 50 only to within floating-point rounding.
  var distinct_lumens = List<F64>()
  for lumens in all_lumens {
    if distinct_lumens.last() is some(last) and lumens <= last * (1.0 + 1e-12) { continue }
    distinct_lumens.push(lumens)
  }

  distinct_lumens
}
