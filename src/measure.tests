fn place(latitude: F64, longitude: F64) -> Value { :place(Position { latitude, longitude }) }

test "distances on the globe are the known ones" {
  expect difference(place(10.0, 20.0), place(11.0, 20.0)) / per_unit == 111_195
  expect difference(place(60.0, 0.0), place(60.0, 0.01)) / per_unit == 555
  expect difference(place(45.0, 10.0), place(-45.0, -170.0)) / per_unit == 20_015_114
}

test "a blend takes the short way over the date line" {
  expect blend(place(0.0, 179.0), place(4.0, -179.0), 3, 4) == place(3.0, -179.5)
  expect blend(place(0.0, -179.0), place(4.0, 179.0), 3, 4) == place(3.0, 179.5)
}

expect blend(:amount(100), :amount(40), 1, 3) == :amount(80)
expect difference(:amount(100), :amount(40)) == 60
