// A record that lends its fields is drawn from any module that can use its type.
import contours { Problem }
import ./hill { is_wedge }
import ./soil

test "a record with private fields is drawn from another module" {
  expect is_wedge(contours.draw(soil.private_wedge(), "ph", :step(1)), [6])
  expect is_wedge(contours.draw(soil.labeled_wedge(), "ph", :step(1)), [6])
}

test "a private field's limits count in another module" {
  expect is_wedge(contours.draw(soil.limited_wedge(), "ph", :step(6), :declared), [0, 6, 12])

  problem = Problem.bad_levels([15])
  expect contours.draw(soil.limited_wedge(), "ph", :levels([6, 15])) fails problem
}
