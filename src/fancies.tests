test "a fancy looks like a concern, but isn't one" (seed: Int) {
  var rng = random.new(seed)
  expect draw([:verb(:milk), :thing(:goat)], edit rng) == :thing(:gate)
  expect draw([:thing(:goat), :thing(:gate)], edit rng) is none
}

test "plurals make look-alikes too" {
  expect look_alikes(:thing(:horse)) == [:thing(:hare), :thing(:hearse), :thing(:heir)]
}
