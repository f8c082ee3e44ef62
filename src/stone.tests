import ./samples { at, deck, is_near }

test "a chilled core draws heat from its four neighbors alike, and none is lost" {
  var chamber = Chamber.new(deck())
  var stone = Stone.new(deck(), chamber)
  chilled = 5 * stone.columns + 5
  stone.tiles[chilled].core = 200.0
  stone.step(edit chamber)

  for neighbor in [chilled - 1, chilled + 1, chilled - stone.columns, chilled + stone.columns] {
    expect is_near(stone.tiles[neighbor].core, 300.0 - 0.01666, 1e-4)
  }

  var missing = 0.0
  for tile in stone.tiles {
    missing += (300.0 - tile.core) * stone.core_capacity + (300.0 - tile.surface) * surface_capacity
  }

  expect is_near(missing, 100.0 * stone.core_capacity, 1e-3)
}

test "a point reads the tile that it's in, even on a wall" {
  var stone = Stone.new(deck(), Chamber.new(deck()))
  for index, edit tile in stone.tiles { tile.surface = F64(index) }
  expect [at(0, 0), at(19, 19), at(20, 0), at(0, 20), at(640, 640)].map(
    x => stone.temperature_at(x)
  ) == [0.0, 0.0, 1.0, 32.0, 1023.0]
}
