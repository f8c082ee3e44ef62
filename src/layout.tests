import ./geometry { Rectangle }
import ./samples { at, dome, small_deck }

test "a door may be as wide as the floor, and no wider" {
  expect Layout { ..small_deck().checked(), door_width: 640 }.problem() is none
  expect Layout { ..small_deck().checked(), door_width: 641 }.problem() == :door_too_wide
}

test "a fire may be set into a wall, but not behind it" {
  var layout = dome().checked()
  layout.fires.push(Fire { ..layout.fires[0], place: Disc { x: 0, y: 500, diameter: 200 } })
  expect layout.problem() is none
  layout.fires[1].place.y = 0
  expect layout.problem() == :fire_off_floor(1)
}

test "a fire's glow fades from its edge to its reach" {
  expect [900, 800, 550, 300, 0].map(y => dome().checked().exposure(at(500, y)).glow)
    == [0.3, 0.3, 0.15, 0.0, 0.0]
}

test "only the strongest fire counts" {
  var layout = dome().checked()
  layout.fires.push(Fire { ..layout.fires[0], extra_heat: 10 })
  if each(false, true) { layout.fires.reverse() }
  expect layout.exposure(at(500, 800)).glow == 0.3
}

test "each of many fires heats its own stretch of the floor" {
  fires = List.filled_by(16, i => Fire {
    place: Disc { x: 300 * i, y: 600, diameter: 100 },
    extra_heat: 50 - i,
    reach: 100,
  })

  layout = Layout {
    ..small_deck().checked(),
    floor: :rectangular(Rectangle { width: 5000, depth: 600 }),
    fires,
  }

  for i in 0..16 {
    expect layout.exposure(at(300 * i, 550)).glow == F64(50 - i) / 100.0
  }
}

test "the draft is strongest across the doorway, and reaches in as far as the door is wide" {
  layout = small_deck().checked()
  expect layout.exposure(at(each(120, 320, 520), 0)).draft == 0.5
  expect layout.exposure(at(each(20, 620), 0)).draft == 0.421875
  expect [200, 400].map(y => layout.exposure(at(320, y)).draft) == [0.25, 0.0]
}
