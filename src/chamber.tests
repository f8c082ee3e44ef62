import ./samples { is_near, small_deck }

const sheltered = Exposure { glow: 0.0, draft: 0.0 }

test "heat that's given out cools the chamber, once the step finishes" {
  var chamber = Chamber.new(Layout { ..small_deck().checked(), spare_watts: 0 })

  // From 300 to 100 degrees, 4,266 W are radiated to a square meter, and 3,000 carried by the air.
  expect is_near(chamber.heat(sheltered, 100.0, 0.5), 726.6, 0.1)
  expect chamber.temperature == 300.0
  chamber.finish_step()
  expect is_near(chamber.temperature, 300.0 - 363.3 / 4915.2, 1e-4)
}

test "an open door cools the chamber until the burner keeps up, and closing it recovers" {
  var chamber = Chamber.new(Layout { ..small_deck().checked(), spare_watts: 1200 })
  chamber.is_door_open = true
  for _ in 0..40_000 { chamber.finish_step() }
  expect is_near(chamber.temperature, 120.0, 0.1)

  chamber.is_door_open = false
  for _ in 0..10_000 { chamber.finish_step() }
  expect chamber.temperature == 300.0
}

test "a fire's glow always counts, and the draft only while the door is open" {
  var chamber = Chamber.new(small_deck().checked())
  exposure = Exposure { glow: 0.5, draft: 0.25 }
  expect chamber.temperature_with_draft(exposure) == 440.0
  expect chamber.heat(exposure, 440.0, 1.0) == 0.0

  chamber.is_door_open = true
  expect chamber.temperature_with_draft(exposure) == 335.0
  expect chamber.heat(exposure, 440.0, 1.0) < 0.0
  expect chamber.given == 0.0  // What the draft takes leaves by the door.
}
