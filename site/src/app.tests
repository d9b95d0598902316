import test_tabs
import ./looking { open_plate, seen_at }

with test_tabs

test "the target is a peacock's feather, with an eye above a narrow stem" {
  set_time_limit(2m)
  tab = open_plate()
  across_eye = [1353.0, 1378.0, 1400.0].map(x => seen_at(tab, x, 228.0))
  expect across_eye == [:pigment(:black), :pigment(:blue), :pigment(:rust)]
  expect seen_at(tab, 1400.0, 325.0) == :pigment(:green)
  expect seen_at(tab, 1280.0, 500.0) == :paper
}
