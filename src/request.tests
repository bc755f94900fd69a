import ./samples { observer, white }

fn whites(texts: [Text], eye: Observer) -> List<White> { parse(texts, ["800"], [], eye).whites }

fn brightnesses(texts: [Text]) -> List<F64> { parse(["2700K"], texts, [], observer()).brightnesses }

test "whites are temperatures, ranges or colors" {
  found = whites(["4000", "2700K..2900K+100", "0.3127:0.3290"], observer())
  expect found.map(each_white => each_white.name)
    == ["4000K", "2700K", "2800K", "2900K", "0.3127:0.3290"]
  expect found[2].color == white(2800)
  expect Color.from_xy(0.3127, 0.3290) == found[4].color
}

test "a malformed white is refused" {
  text = each(
    "",
    "warm",
    "0K",
    "-2700K",
    "2700K..6500K",
    "2700K..6500K+0",
    "6500K..2700K+100",
    "2700K..6500K+1000",
    "0.7:0.7",
    "0.3:",
    "1K",
    "1..9223372036854775807+1",
  )
  expect whites([text], observer()) fails Problem { .. }
}

test "brightnesses are sorted, and a range has equal ratios and exact ends" {
  found = brightnesses(["500", "0.1..1000/5", "1000", "500"])
  expect found.map(lumens => lumens.round_to(9)) == [0.1, 1.0, 10.0, 100.0, 500.0, 1000.0]
  expect found.first() == 0.1 and found.last() == 1000.0
}

test "a malformed brightness is refused" {
  text =
    each("", "0", "-1", "nan", "1e999", "5e-324", "2,5", "5..800", "5..800/1", "800..5/4", "0..5/4")
  expect brightnesses([text]) fails Problem { .. }
}

fn temperatures(texts: [Text]) -> List<Int> {
  parse(["2700K"], ["800"], texts, observer()).temperatures
}

test "temperatures are sorted, and listed once" {
  expect temperatures(["60", "-20..40+30", "10", "-30..-20+10", "-0"]) == [-30, -20, 0, 10, 40, 60]
  expect temperatures([]) == []
  expect temperatures(["-9000000000000000000..9000000000000000000+9000000000000000000"])
    == [-9_000_000_000_000_000_000, 0, 9_000_000_000_000_000_000]
}

test "a malformed temperature is refused" {
  text = each(
    "",
    "warm",
    "60.5",
    "60C",
    "20..80",
    "20..+5",
    "20..80+0",
    "20..80+-5",
    "20..80+7",
    "20..80+2.5",
    "80..20+5",
    "80..20+-5",
    "60..60+5",
    "99999999999999999999",
    "0..99999999999999999999+1",
    "-9223372036854775808..9223372036854775807+1",
  )
  expect temperatures([text]) fails Problem { .. }
}

test "temperatures count toward the limit on rows, even if they're repeats" {
  (white_texts, lumens_texts): (List<Text>, List<Text>) = (["2700K..3600K+100"], ["1..800/1000"])
  expect parse(white_texts, lumens_texts, ["1..50+1", "1..50+1"], observer()).temperatures.size
    == 50
  expect parse(white_texts, lumens_texts, ["1..50+1", "1..50+1", "1"], observer()) fails Problem {
    message: "--white, --housing and --lumens ask for more than 1000000 rows",
  }
}
