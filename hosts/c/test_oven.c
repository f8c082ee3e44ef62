// Calls the built library as a game would.
#include <math.h>
#include <pthread.h>
#include <stdio.h>
#include <stdlib.h>
#include "oven.h"

#define EXPECT(condition) expect(condition, #condition, __LINE__)

static void expect(bool is_true, const char *condition, int line) {
  if (is_true) return;
  fprintf(stderr, "test_oven.c:%d: expected %s\n", line, condition);
  exit(1);
}

static const oven_Layout small_deck = {
  .floor = {.kind = oven_Floor_rectangular, .rectangular = {.width = 640, .depth = 640}},
  .stone_thickness = 30,
  .door_width = 400,
  .thermostat = 300,
  .spare_watts = 3000,
  .room_temperature = 20,
};

static oven_Topping cheese[4] = {{40, 65}, {40, 65}, {40, 65}, {40, 65}};

static const oven_Recipe margherita = {
  .diameter = 300,
  .thickness = 3,
  .toppings = {.data = cheese, .size = 4},
  .start_temperature = 20,
  .ideal_floor = 300,
  .base = {.least = 40, .most = 70},
  .top = {.least = 35, .most = 65},
};

static oven_Oven build(const oven_Layout *layout) {
  oven_OvenOrBadLayout built = oven_Oven_new(layout);
  EXPECT(built.kind == oven_OvenOrBadLayout_ok);
  return built.ok;
}

static void test_bad_layout(void) {
  oven_Layout layout = small_deck;
  layout.door_width = 700;
  oven_OvenOrBadLayout built = oven_Oven_new(&layout);
  EXPECT(built.kind == oven_OvenOrBadLayout_failed);
  EXPECT(built.failed.kind == oven_BadLayout_door_too_wide);
}

static void test_open_door(void) {
  oven_Oven oven = build(&small_deck);
  oven_Oven_open_door(&oven);
  oven_Oven_advance(&oven, 30000);
  EXPECT(oven_Oven_air_temperature(&oven) < 300);

  oven_FloorMap map = oven_Oven_floor_map(&oven);
  EXPECT(map.columns == 640 / oven_tile_size && map.temperatures.size == 32 * 32);
  EXPECT(map.temperatures.data[16] < map.temperatures.data[31 * 32 + 16] - 5);
  oven_drop_FloorMap(&map);
  oven_drop_Oven(&oven);
}

static oven_PointOrNone best_place(const oven_Oven *oven, const oven_Recipe *recipe) {
  oven_PointOrNoneOrRefusal best = oven_Oven_best_place(oven, recipe);
  EXPECT(best.kind == oven_PointOrNoneOrRefusal_ok);
  return best.ok;
}

// Opens the door, and loads a pizza at the best place.
static int64_t load_at_best(oven_Oven *oven, const oven_Recipe *recipe) {
  oven_PointOrNone best = best_place(oven, recipe);
  EXPECT(best.is_some);
  oven_Oven_open_door(oven);
  oven_IntOrRefusal loaded = oven_Oven_load(oven, recipe, &best.value);
  EXPECT(loaded.kind == oven_IntOrRefusal_ok);
  return loaded.ok;
}

static void take_out(oven_Oven *oven, int64_t id) {
  oven_PizzaReportOrRefusal served = oven_Oven_take_out(oven, id);
  EXPECT(served.kind == oven_PizzaReportOrRefusal_ok);
  oven_drop_PizzaReport(&served.ok);
}

static void test_one_bake(void) {
  oven_Oven oven = build(&small_deck);
  int64_t id = load_at_best(&oven, &margherita);
  EXPECT(oven_Oven_move(&oven, id, &(oven_Point){320, 320}).kind == oven_NothingOrRefusal_ok);
  EXPECT(oven_Oven_turn(&oven, id, -90).kind == oven_NothingOrRefusal_ok);

  oven_IntOrRefusal second = oven_Oven_load(&oven, &margherita, &(oven_Point){150, 150});
  EXPECT(second.kind == oven_IntOrRefusal_failed);
  EXPECT(second.failed.kind == oven_Refusal_hits_pizza && second.failed.hits_pizza == id);
  EXPECT(!best_place(&oven, &margherita).is_some);

  oven_Oven_close_door(&oven);
  for (int frame = 0; frame < 25000; frame++) oven_Oven_advance(&oven, 16);

  oven_Oven_open_door(&oven);
  oven_PizzaReportOrRefusal served = oven_Oven_take_out(&oven, id);
  EXPECT(served.kind == oven_PizzaReportOrRefusal_ok && served.ok.doneness == oven_Doneness_ready);
  EXPECT(served.ok.angle == 270 && served.ok.wedges.size == 4);
  EXPECT(oven_Oven_floor_temperature(&oven, &(oven_Point){320, 320}).value < 250);
  EXPECT(!oven_Oven_pizza(&oven, id).is_some);
  oven_drop_PizzaReport(&served.ok);
  oven_drop_Oven(&oven);
}

static void test_put_back(void) {
  oven_Oven oven = build(&small_deck);
  int64_t id = load_at_best(&oven, &margherita);
  oven_Oven_advance(&oven, 250000);
  oven_PizzaReportOrRefusal pale = oven_Oven_take_out(&oven, id);
  EXPECT(pale.kind == oven_PizzaReportOrRefusal_ok && pale.ok.doneness == oven_Doneness_underdone);
  double base = pale.ok.wedges.data[0].base;
  oven_Point center = {pale.ok.place.x, pale.ok.place.y};
  oven_drop_PizzaReport(&pale.ok);

  int64_t unknown[] = {INT64_MIN, -1, 0, id + 1, INT64_MAX};
  for (size_t i = 0; i < sizeof unknown / sizeof *unknown; i++) {
    oven_NothingOrRefusal put = oven_Oven_put_back(&oven, unknown[i]);
    EXPECT(put.kind == oven_NothingOrRefusal_failed && put.failed.kind == oven_Refusal_no_such_pizza);
  }

  oven_IntOrRefusal other = oven_Oven_load(&oven, &margherita, &center);
  EXPECT(other.kind == oven_IntOrRefusal_ok);
  oven_NothingOrRefusal blocked = oven_Oven_put_back(&oven, id);
  EXPECT(blocked.kind == oven_NothingOrRefusal_failed);
  EXPECT(blocked.failed.kind == oven_Refusal_hits_pizza && blocked.failed.hits_pizza == other.ok);

  oven_Point opposite = {640 - center.x, 640 - center.y};
  EXPECT(oven_Oven_move(&oven, other.ok, &opposite).kind == oven_NothingOrRefusal_ok);
  EXPECT(oven_Oven_put_back(&oven, id).kind == oven_NothingOrRefusal_ok);
  oven_PizzaReportList all = oven_Oven_all_pizzas(&oven);
  EXPECT(all.size == 2 && all.data[0].id == id && all.data[0].wedges.data[0].base == base);
  oven_drop_PizzaReportList(&all);
  oven_drop_Oven(&oven);
}

enum { IN_RANGE = -1 };

// Expects `load` and `best_place` to name that field, or to accept the recipe if it's IN_RANGE.
static void expect_recipe(const oven_Recipe *recipe, int field, int64_t position) {
  oven_Oven oven = build(&small_deck);
  oven_PointOrNoneOrRefusal best = oven_Oven_best_place(&oven, recipe);
  oven_Oven_open_door(&oven);
  oven_IntOrRefusal loaded = oven_Oven_load(&oven, recipe, &(oven_Point){320, 320});

  if (field == IN_RANGE) {
    bool fits = recipe->diameter <= 640;
    EXPECT(best.kind == oven_PointOrNoneOrRefusal_ok && best.ok.is_some == fits);
    EXPECT(loaded.kind == (fits ? oven_IntOrRefusal_ok : oven_IntOrRefusal_failed));
    EXPECT(fits || loaded.failed.kind == oven_Refusal_off_floor);
  } else {
    EXPECT(best.kind == oven_PointOrNoneOrRefusal_failed && loaded.kind == oven_IntOrRefusal_failed);
    oven_Refusal refusals[] = {best.failed, loaded.failed};
    for (int i = 0; i < 2; i++) {
      oven_RecipeField named = refusals[i].bad_recipe;
      EXPECT(refusals[i].kind == oven_Refusal_bad_recipe && named.kind == field);
      if (field == oven_RecipeField_topping_grams) EXPECT(named.topping_grams == position);
      if (field == oven_RecipeField_topping_moisture) EXPECT(named.topping_moisture == position);
    }

    EXPECT(load_at_best(&oven, &margherita) == 1);
  }

  oven_drop_Oven(&oven);
}

// Expects `new` to name that field, or to build the oven if it's IN_RANGE.
static void expect_layout(const oven_Layout *layout, int field, int64_t position) {
  oven_OvenOrBadLayout built = oven_Oven_new(layout);
  if (field == IN_RANGE) {
    EXPECT(built.kind == oven_OvenOrBadLayout_ok);
    oven_drop_Oven(&built.ok);
    return;
  }

  EXPECT(built.kind == oven_OvenOrBadLayout_failed && built.failed.kind == oven_BadLayout_out_of_range);
  oven_LayoutField named = built.failed.out_of_range;
  EXPECT(named.kind == field);
  switch (named.kind) {
    case oven_LayoutField_fire_x: EXPECT(named.fire_x == position); break;
    case oven_LayoutField_fire_y: EXPECT(named.fire_y == position); break;
    case oven_LayoutField_fire_diameter: EXPECT(named.fire_diameter == position); break;
    case oven_LayoutField_fire_extra_heat: EXPECT(named.fire_extra_heat == position); break;
    case oven_LayoutField_fire_reach: EXPECT(named.fire_reach == position); break;
  }
}

typedef struct {
  int64_t *value, least, most;
  int field;
} Range;

enum { TRIES = 6 };

// Sets a field to one of the values at or beyond the ends of its range, and returns what should be
// named.
static int try_value(Range range, int try) {
  int64_t above = range.most == INT64_MAX ? range.most : range.most + 1;
  *range.value = (int64_t[TRIES]){INT64_MIN, range.least - 1, range.least, range.most, above, INT64_MAX}[try];
  return range.least <= *range.value && *range.value <= range.most ? IN_RANGE : range.field;
}

static void test_recipe_ranges(void) {
  oven_Recipe recipe;
  oven_Topping toppings[33];
  Range ranges[] = {
    {&recipe.diameter, 100, 5000, oven_RecipeField_diameter},
    {&recipe.thickness, 1, 100, oven_RecipeField_thickness},
    {&toppings[31].grams, 0, INT64_MAX, oven_RecipeField_topping_grams},
    {&toppings[31].moisture, 0, 100, oven_RecipeField_topping_moisture},
    {&recipe.start_temperature, 0, 60, oven_RecipeField_start_temperature},
    {&recipe.ideal_floor, 0, 1200, oven_RecipeField_ideal_floor},
  };

  for (size_t i = 0; i < sizeof ranges / sizeof *ranges; i++) {
    for (int try = 0; try < TRIES; try++) {
      for (int j = 0; j < 33; j++) toppings[j] = cheese[0];
      recipe = margherita;
      recipe.toppings = (oven_ToppingList){.data = toppings, .size = 32};
      expect_recipe(&recipe, try_value(ranges[i], try), 31);
    }
  }

  recipe = margherita;
  for (size_t size = 0; size <= 33; size++) {
    recipe.toppings = (oven_ToppingList){.data = size == 0 ? NULL : toppings, .size = size};
    expect_recipe(&recipe, size == 0 || size == 33 ? oven_RecipeField_wedge_count : IN_RANGE, 0);
  }
}

// The largest floor has room for any door or fire that's in range, and the narrowest door fits any
// floor. The round floor is tried without the fires.
static void test_layout_ranges(void) {
  oven_Layout layout;
  oven_Fire fires[3];
  Range ranges[] = {
    {&layout.floor.rectangular.width, 100, 5000, oven_LayoutField_floor_width},
    {&layout.floor.rectangular.depth, 100, 5000, oven_LayoutField_floor_depth},
    {&layout.floor.round, 100, 5000, oven_LayoutField_floor_diameter},
    {&layout.stone_thickness, 10, 500, oven_LayoutField_stone_thickness},
    {&layout.door_width, 100, 5000, oven_LayoutField_door_width},
    {&fires[2].place.x, 0, 5000, oven_LayoutField_fire_x},
    {&fires[2].place.y, 0, 5000, oven_LayoutField_fire_y},
    {&fires[2].place.diameter, 100, 5000, oven_LayoutField_fire_diameter},
    {&fires[2].extra_heat, 0, 100, oven_LayoutField_fire_extra_heat},
    {&fires[2].reach, 100, 5000, oven_LayoutField_fire_reach},
    {&layout.thermostat, 100, 600, oven_LayoutField_thermostat},
    {&layout.spare_watts, 0, INT64_MAX, oven_LayoutField_spare_watts},
    {&layout.room_temperature, 0, 60, oven_LayoutField_room_temperature},
    {&layout.floor_watts, 0, INT64_MAX, oven_LayoutField_floor_watts},
    {&layout.floor_dial, 0, 600, oven_LayoutField_floor_dial},
  };

  for (size_t i = 0; i < sizeof ranges / sizeof *ranges; i++) {
    for (int try = 0; try < TRIES; try++) {
      for (int j = 0; j < 3; j++) fires[j] = (oven_Fire){{50, 50, 100}, 30, 300};
      layout = small_deck;
      layout.floor.rectangular = (oven_Rectangle){5000, 5000};
      layout.door_width = 100;
      if (ranges[i].field == oven_LayoutField_floor_diameter) {
        layout.floor.kind = oven_Floor_round;
      } else {
        layout.fires = (oven_FireList){.data = fires, .size = 3};
      }

      expect_layout(&layout, try_value(ranges[i], try), 2);
    }
  }
}

static void test_limits(void) {
  oven_Limits good[] = {{0, 0}, {-0.0, 100}, {100, 100}};
  for (size_t i = 0; i < sizeof good / sizeof *good; i++) {
    oven_Recipe recipe = margherita;
    recipe.base = recipe.top = good[i];
    expect_recipe(&recipe, IN_RANGE, 0);
  }

  oven_Limits bad[] = {
    {71, 70}, {-1e-300, 70}, {40, 100.0000001}, {NAN, 70}, {40, NAN}, {NAN, NAN}, {-INFINITY, 70}, {40, INFINITY},
  };

  for (size_t i = 0; i < sizeof bad / sizeof *bad; i++) {
    oven_Recipe recipe = margherita;
    recipe.top = bad[i];
    expect_recipe(&recipe, oven_RecipeField_top_limits, 0);
    recipe.base = bad[i];
    expect_recipe(&recipe, oven_RecipeField_base_limits, 0);
  }
}

static void test_bad_times(void) {
  oven_Oven oven = build(&small_deck);
  oven_Oven_open_door(&oven);

  int64_t bad[] = {INT64_MIN, -1, oven_max_milliseconds + 1, 1800000000000, INT64_MAX};
  for (size_t i = 0; i < sizeof bad / sizeof *bad; i++) {
    oven_NothingOrRefusal waited = oven_Oven_advance(&oven, bad[i]);
    EXPECT(waited.kind == oven_NothingOrRefusal_failed);
    EXPECT(waited.failed.kind == oven_Refusal_bad_milliseconds);
  }

  EXPECT(oven_Oven_advance(&oven, 0).kind == oven_NothingOrRefusal_ok);
  EXPECT(oven_Oven_air_temperature(&oven) == 300);
  oven_drop_Oven(&oven);
}

static void test_dial_ranges(void) {
  struct {
    oven_NothingOrRefusal (*set)(oven_Oven *, int64_t);
    int64_t (*read)(const oven_Oven *);
    int least, refusal;
  } dials[] = {
    {oven_Oven_set_top_dial, oven_Oven_top_dial, 100, oven_Refusal_bad_top_dial},
    {oven_Oven_set_floor_dial, oven_Oven_floor_dial, 0, oven_Refusal_bad_floor_dial},
  };

  oven_Layout layout = small_deck;
  layout.floor_dial = 300;
  for (size_t i = 0; i < sizeof dials / sizeof *dials; i++) {
    for (int try = 0; try < TRIES; try++) {
      int64_t degrees;
      int refusal = try_value((Range){&degrees, dials[i].least, 600, dials[i].refusal}, try);
      oven_Oven oven = build(&layout);
      oven_NothingOrRefusal set = dials[i].set(&oven, degrees);
      EXPECT(refusal == (set.kind == oven_NothingOrRefusal_ok ? IN_RANGE : (int)set.failed.kind));
      EXPECT(dials[i].read(&oven) == (refusal == IN_RANGE ? degrees : 300));
      EXPECT(dials[1 - i].read(&oven) == 300 && oven_Oven_air_temperature(&oven) == 300);
      oven_drop_Oven(&oven);
    }
  }
}

static void test_floor_burner(void) {
  oven_Layout layout = small_deck;
  layout.floor = (oven_Floor){.kind = oven_Floor_round, .round = oven_max_length};
  layout.floor_watts = 200000;
  oven_Oven oven = build(&layout);
  EXPECT(oven_Oven_set_floor_dial(&oven, 400).kind == oven_NothingOrRefusal_ok);
  EXPECT(oven_Oven_set_top_dial(&oven, 250).kind == oven_NothingOrRefusal_ok);
  oven_Oven_advance(&oven, 10000);
  EXPECT(oven_Oven_floor_joules(&oven) == 2000000 && oven_Oven_air_temperature(&oven) < 300);
  oven_drop_Oven(&oven);
}

static void test_longest_time(void) {
  oven_Layout layout = small_deck;
  layout.floor.rectangular.width = 900;
  oven_Oven oven = build(&layout);
  oven_Oven_open_door(&oven);
  EXPECT(oven_Oven_load(&oven, &margherita, &(oven_Point){450, 320}).kind == oven_IntOrRefusal_ok);
  oven_Oven_close_door(&oven);

  EXPECT(oven_Oven_advance(&oven, 400000).kind == oven_NothingOrRefusal_ok);
  EXPECT(oven_Oven_advance(&oven, 3600000).kind == oven_NothingOrRefusal_ok);
  oven_PizzaReportOrNone pizza = oven_Oven_pizza(&oven, 1);
  EXPECT(pizza.is_some && pizza.value.doneness == oven_Doneness_burnt);
  oven_drop_PizzaReportOrNone(&pizza);
  oven_drop_Oven(&oven);
}

static void test_largest_oven(void) {
  oven_Layout layout = small_deck;
  layout.floor.rectangular = (oven_Rectangle){oven_max_length, oven_max_length};
  oven_Oven oven = build(&layout);

  oven_Topping toppings[oven_max_wedges];
  for (int i = 0; i < oven_max_wedges; i++) toppings[i] = (oven_Topping){1, 65};
  oven_Recipe recipe = margherita;
  recipe.toppings = (oven_ToppingList){.data = toppings, .size = oven_max_wedges};

  // The largest pizza, and then as many as possible of the smallest.
  recipe.diameter = oven_max_length;
  int64_t id = load_at_best(&oven, &recipe);
  oven_Oven_advance(&oven, 10000);
  oven_PizzaReportOrRefusal served = oven_Oven_take_out(&oven, id);
  EXPECT(served.kind == oven_PizzaReportOrRefusal_ok && served.ok.place.x == 2500);
  oven_drop_PizzaReport(&served.ok);
  EXPECT(oven_Oven_put_back(&oven, id).kind == oven_NothingOrRefusal_ok);
  take_out(&oven, id);

  recipe.diameter = 100;
  recipe.start_temperature = 60;  // Warm dough starts to brown at once.
  for (int i = 0; i < 50 * 50 - 1; i++) {
    oven_Point center = {50 + i % 50 * 100, 50 + i / 50 * 100};
    EXPECT(oven_Oven_load(&oven, &recipe, &center).kind == oven_IntOrRefusal_ok);
  }

  load_at_best(&oven, &recipe);
  EXPECT(!best_place(&oven, &recipe).is_some);
  EXPECT(oven_Oven_put_back(&oven, id).kind == oven_NothingOrRefusal_failed);
  for (int64_t small = id + 1; small <= id + 2500; small++) {
    take_out(&oven, small);
    EXPECT(oven_Oven_put_back(&oven, small).kind == oven_NothingOrRefusal_ok);
  }

  oven_Oven_advance(&oven, 10000);

  oven_PizzaReportList all = oven_Oven_all_pizzas(&oven);
  EXPECT(all.size == 2500 && all.data[2499].place.x == 4950 && all.data[2499].place.y == 4950);

  // However crowded the oven is, no wedge is left out of the baking.
  for (size_t i = 0; i < all.size; i++) {
    EXPECT(all.data[i].wedges.size == oven_max_wedges);
    for (int j = 0; j < oven_max_wedges; j++) EXPECT(all.data[i].wedges.data[j].base > 0);
  }

  oven_drop_PizzaReportList(&all);
  oven_drop_Oven(&oven);
}

typedef struct {
  const oven_Oven *shared;
  double browning;
} Visit;

// Bakes a pizza in an oven of its own, and keeps asking about one that other threads also read.
static void *visit(void *argument) {
  Visit *self = argument;
  oven_Oven own = build(&small_deck);
  int64_t id = load_at_best(&own, &margherita);
  for (int second = 0; second < 100; second++) {
    oven_Oven_advance(&own, 1000);
    EXPECT(best_place(self->shared, &margherita).is_some);

    const oven_Oven *ovens[] = {self->shared, &own};
    for (int i = 0; i < 2; i++) {
      oven_PizzaReportOrNone pizza = oven_Oven_pizza(ovens[i], id);
      EXPECT(pizza.is_some);
      self->browning += pizza.value.wedges.data[0].base;
      oven_drop_PizzaReportOrNone(&pizza);
    }
  }

  oven_drop_Oven(&own);
  return NULL;
}

static void test_threads(void) {
  oven_Oven shared = build(&small_deck);
  load_at_best(&shared, &margherita);
  oven_Oven_advance(&shared, 60000);
  Visit alone = {.shared = &shared};
  visit(&alone);
  EXPECT(alone.browning > 0);

  enum { THREADS = 4 };
  pthread_t threads[THREADS];
  Visit visits[THREADS];
  for (int i = 0; i < THREADS; i++) {
    visits[i] = (Visit){.shared = &shared};
    EXPECT(pthread_create(&threads[i], NULL, visit, &visits[i]) == 0);
  }

  for (int i = 0; i < THREADS; i++) {
    EXPECT(pthread_join(threads[i], NULL) == 0 && visits[i].browning == alone.browning);
  }

  oven_drop_Oven(&shared);
}

int main(void) {
  test_bad_layout();
  test_open_door();
  test_one_bake();
  test_put_back();
  test_recipe_ranges();
  test_layout_ranges();
  test_limits();
  test_bad_times();
  test_dial_ranges();
  test_floor_burner();
  test_longest_time();
  test_largest_oven();
  test_threads();
}
