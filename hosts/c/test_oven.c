// Calls the built library as a game would.
#include <stdio.h>
#include <stdlib.h>
#include "oven.h"

#define EXPECT(condition) expect(condition, #condition, __LINE__)

static void expect(bool is_true, const char *condition, int line) {
  if (is_true) return;
  fprintf(stderr, "test_oven.c:%d: expected %s\n", line, condition);
  exit(1);
}

static const oven_Layout deck = {
  .floor = {.kind = oven_Floor_rectangular, .rectangular = {.width = 640, .depth = 640}},
  .stone_thickness = 30,
  .door_width = 400,
  .thermostat = 300,
  .spare_watts = 3000,
  .room_temperature = 20,
};

static oven_Oven build(const oven_Layout *layout) {
  oven_OvenOrBadLayout built = oven_Oven_new(layout);
  EXPECT(built.kind == oven_OvenOrBadLayout_ok);
  return built.ok;
}

static void test_bad_layout(void) {
  oven_Layout layout = deck;
  layout.door_width = 700;
  oven_OvenOrBadLayout built = oven_Oven_new(&layout);
  EXPECT(built.kind == oven_OvenOrBadLayout_failed);
  EXPECT(built.failed.kind == oven_BadLayout_door_too_wide);
}

static void test_open_door(void) {
  oven_Oven oven = build(&deck);
  oven_Oven_open_door(&oven);
  oven_Oven_advance(&oven, 30000);
  EXPECT(oven_Oven_air_temperature(&oven) < 300);

  oven_FloorMap map = oven_Oven_floor_map(&oven);
  EXPECT(map.columns == 640 / oven_tile_size && map.temperatures.size == 32 * 32);
  EXPECT(map.temperatures.data[16] < map.temperatures.data[31 * 32 + 16] - 5);
  oven_drop_FloorMap(&map);
  oven_drop_Oven(&oven);
}

int main(void) {
  test_bad_layout();
  test_open_door();
}
