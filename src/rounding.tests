import ./samples { example_lamp }

test "a channel that's off or at full drive has one rounding, and the others have two" {
  duties = [0.0, 1.0, 0.25, 0.0, 0.01]
  expect roundings(Lamp { ..example_lamp(), max_level: 10 }, duties).sorted()
    == [[0, 10, 2, 0, 0], [0, 10, 2, 0, 1], [0, 10, 3, 0, 0], [0, 10, 3, 0, 1]]
}

test "an exact level above 0 and below min_level rounds to one of those, and no other does" {
  (exact, levels) = each(
    (0.0, [0, 0]),
    (1e-300, [0, 8]),
    (1.0, [0, 8]),
    (5.0, [0, 8]),
    (7.5, [0, 8]),
    (8.0, [8, 8]),
    (8.5, [8, 9]),
  )
  duties = [exact / 16.0, 1.0, 0.0, 0.0, 0.0]
  found = roundings(Lamp { ..example_lamp(), min_level: 8, max_level: 16 }, duties)
  expect Set.of(found) == Set.of(levels.map(level => [level, 16, 0, 0, 0]))
}
