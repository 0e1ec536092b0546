import ./test/helpers { inlet_at, section }

fn five_sections(inlets: [Inlet]) -> Line {
  Line { period: 30s, sections: List.filled(5, section), inlets }
}

expect check(five_sections([inlet_at(0), inlet_at(5)])) fails :no_such_section(1)
expect check(five_sections([inlet_at(2), inlet_at(1)])) fails :out_of_order(1)
expect check(five_sections([Inlet { ..inlet_at(0), min_rate: 1801 }])) fails :min_above_max(0)

test "a section only counts as fed if one of its inlets is in use" {
  line = five_sections([inlet_at(1), inlet_at(1), inlet_at(3)])
  check(line)
  expect sections_fed(line, [true, true, true]) == [false, true, false, true, false]
  expect sections_fed(line, [true, false, false]) == [false, true, false, false, false]
}

test "an inlet shares its correction with those that feed the same section" {
  line = five_sections([inlet_at(1), inlet_at(1), inlet_at(3)])
  check(line)
  expect sharers_of(line, each(0, 1)) == 2
  expect sharers_of(line, 2) == 1
}
