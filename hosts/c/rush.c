// Two cooks work the same rush in a wood-fired oven. The rookie always uses the same spot, and never
// turns a pizza. The veteran asks for the best place, and turns each pizza halfway through.
#include <stdio.h>
#include <stdlib.h>
#include "oven.h"

enum { ORDERS = 6, SECONDS_BETWEEN_ORDERS = 60, DOOR_SECONDS = 3, WEDGES = 8 };

static oven_Fire fire = {.place = {.x = 500, .y = 900, .diameter = 200}, .extra_heat = 30, .reach = 500};

static const oven_Layout layout = {
  .floor = {.kind = oven_Floor_round, .round = 1000},
  .stone_thickness = 40,
  .door_width = 400,
  .fires = {.data = &fire, .size = 1},
  .thermostat = 400,
  .spare_watts = 4000,
  .room_temperature = 20,
};

static oven_Topping cheese[WEDGES] = {
  {20, 65}, {20, 65}, {20, 65}, {20, 65}, {20, 65}, {20, 65}, {20, 65}, {20, 65},
};

static const oven_Recipe margherita = {
  .diameter = 300,
  .thickness = 3,
  .toppings = {.data = cheese, .size = WEDGES},
  .start_temperature = 20,
  .ideal_floor = 420,
  .base = {.least = 45, .most = 72},
  .top = {.least = 35, .most = 65},
};

typedef struct {
  const char *name;
  bool is_veteran;
  oven_Oven oven;
  int second, close_door_at;
  int loaded, finished, served;
} Cook;

static void require(bool is_true, const char *what) {
  if (is_true) return;
  fprintf(stderr, "couldn't %s\n", what);
  exit(1);
}

static void open_door(Cook *cook) {
  oven_Oven_open_door(&cook->oven);
  cook->close_door_at = cook->second + DOOR_SECONDS;
}

// If there's no room, the order waits.
static void start_order(Cook *cook) {
  oven_Point center = {500, 480};
  if (cook->is_veteran) {
    oven_PointOrNoneOrRefusal best = oven_Oven_best_place(&cook->oven, &margherita);
    require(best.kind == oven_PointOrNoneOrRefusal_ok, "use the recipe");
    if (!best.ok.is_some) return;
    center = best.ok.value;
  } else if (cook->loaded > cook->finished) {
    return;
  }

  open_door(cook);
  require(oven_Oven_load(&cook->oven, &margherita, &center).kind == oven_IntOrRefusal_ok, "load a pizza");
  cook->loaded++;
}

static void finish(Cook *cook, int64_t id) {
  open_door(cook);
  oven_PizzaReportOrRefusal taken = oven_Oven_take_out(&cook->oven, id);
  require(taken.kind == oven_PizzaReportOrRefusal_ok, "take a pizza out");

  oven_PizzaReport *pizza = &taken.ok;
  bool is_ready = pizza->doneness == oven_Doneness_ready;
  printf("%2d:%02d  %s  at %3d,%3d  base", cook->second / 60, cook->second % 60,
         is_ready ? "ready" : "burnt", (int)pizza->place.x, (int)pizza->place.y);
  for (size_t i = 0; i < pizza->wedges.size; i++) printf(" %2.0f", pizza->wedges.data[i].base);
  printf("  top");
  for (size_t i = 0; i < pizza->wedges.size; i++) printf(" %2.0f", pizza->wedges.data[i].top);
  printf("\n");

  cook->finished++;
  cook->served += is_ready;
  oven_drop_PizzaReport(pizza);
}

static bool is_half_baked(const oven_PizzaReport *pizza) {
  double total = 0;
  for (size_t i = 0; i < pizza->wedges.size; i++) total += pizza->wedges.data[i].base;
  return total / pizza->wedges.size > 0.6 * margherita.base.least;
}

static void tend_pizzas(Cook *cook) {
  oven_PizzaReportList pizzas = oven_Oven_all_pizzas(&cook->oven);
  for (size_t i = 0; i < pizzas.size; i++) {
    const oven_PizzaReport *pizza = &pizzas.data[i];
    if (pizza->doneness != oven_Doneness_underdone) {
      finish(cook, pizza->id);
    } else if (cook->is_veteran && pizza->angle == 0 && is_half_baked(pizza)) {
      open_door(cook);
      require(oven_Oven_turn(&cook->oven, pizza->id, 180).kind == oven_NothingOrRefusal_ok, "turn a pizza");
    }
  }

  oven_drop_PizzaReportList(&pizzas);
}

// Draws the floor with the fire at the top and the door at the bottom.
static void draw_floor(const oven_Oven *oven) {
  static const char shades[] = ".:-=+*#%@";
  for (int y = 975; y > 0; y -= 50) {
    for (int x = 12; x < 1000; x += 25) {
      oven_F64OrNone stone = oven_Oven_floor_temperature(oven, &(oven_Point){x, y});
      int shade = (int)(stone.value - 310) / 20;
      putchar(stone.is_some ? shades[shade < 0 ? 0 : shade > 8 ? 8 : shade] : ' ');
    }

    puts(y == 975 ? "  . is under 330 C, and @ is over 470" : "");
  }
}

static void work_rush(Cook cook) {
  oven_OvenOrBadLayout built = oven_Oven_new(&layout);
  require(built.kind == oven_OvenOrBadLayout_ok, "build the oven");
  cook.oven = built.ok;

  printf("The %s:\n", cook.name);
  for (; cook.finished < ORDERS; cook.second++) {
    tend_pizzas(&cook);
    if (cook.loaded < ORDERS && cook.second >= cook.loaded * SECONDS_BETWEEN_ORDERS) start_order(&cook);
    if (cook.second >= cook.close_door_at) oven_Oven_close_door(&cook.oven);
    require(oven_Oven_advance(&cook.oven, 1000).kind == oven_NothingOrRefusal_ok, "let a second pass");
  }

  draw_floor(&cook.oven);
  printf("The %s served %d of %d.\n\n", cook.name, cook.served, ORDERS);
  oven_drop_Oven(&cook.oven);
}

int main(void) {
  work_rush((Cook){.name = "rookie", .is_veteran = false});
  work_rush((Cook){.name = "veteran", .is_veteran = true});
}
