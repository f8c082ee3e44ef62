// Two cooks work the same rush in a wood-fired oven. The rookie always uses the same spot, and never
// turns a pizza. The veteran asks for the best place, and turns each pizza halfway through.
// Then the veteran works a longer rush on a deck, with its floor burner off and on.
#include <stdio.h>
#include <stdlib.h>
#include "oven.h"

enum { DOOR_SECONDS = 3, WEDGES = 8 };

static oven_Fire fire = {.place = {.x = 500, .y = 900, .diameter = 200}, .extra_heat = 30, .reach = 500};

static const oven_Layout dome = {
  .floor = {.kind = oven_Floor_round, .round = 1000},
  .stone_thickness = 40,
  .door_width = 400,
  .fires = {.data = &fire, .size = 1},
  .thermostat = 400,
  .spare_watts = 4000,
  .room_temperature = 20,
};

static const oven_Layout deck = {
  .floor = {.kind = oven_Floor_rectangular, .rectangular = {.width = 1220, .depth = 920}},
  .stone_thickness = 30,
  .door_width = 400,
  .thermostat = 300,
  .spare_watts = 6000,
  .room_temperature = 20,
  .floor_watts = 6000,
  .floor_dial = 0,
};

static oven_Topping cheese[WEDGES] = {
  {20, 65}, {20, 65}, {20, 65}, {20, 65}, {20, 65}, {20, 65}, {20, 65}, {20, 65},
};

static const oven_Recipe margherita = {
  .diameter = 300,
  .thickness = 3,
  .toppings = {.data = cheese, .size = WEDGES},
  .start_temperature = 20,
  .ideal_floor = 420,
  .base = {.least = 45, .most = 72},
  .top = {.least = 35, .most = 65},
};

static const oven_Recipe deck_margherita = {
  .diameter = 300,
  .thickness = 3,
  .toppings = {.data = cheese, .size = WEDGES},
  .start_temperature = 20,
  .ideal_floor = 300,
  .base = {.least = 40, .most = 70},
  .top = {.least = 35, .most = 65},
};

typedef struct {
  const oven_Layout *layout;
  const oven_Recipe *recipe;
  int orders, seconds_between_orders;
  bool lists_pizzas;
} Rush;

static const Rush dome_rush = {&dome, &margherita, .orders = 6, .seconds_between_orders = 60, .lists_pizzas = true};
static const Rush deck_rush = {&deck, &deck_margherita, .orders = 40, .seconds_between_orders = 60};

typedef struct {
  const Rush *rush;
  bool is_veteran;
  oven_Oven oven;
  int second, close_door_at;
  int loaded, finished, served;
} Cook;

static void require(bool is_true, const char *what) {
  if (is_true) return;
  fprintf(stderr, "couldn't %s\n", what);
  exit(1);
}

static void open_door(Cook *cook) {
  oven_Oven_open_door(&cook->oven);
  cook->close_door_at = cook->second + DOOR_SECONDS;
}

// If there's no room, the order waits.
static void start_order(Cook *cook) {
  oven_Point center = {500, 480};
  if (cook->is_veteran) {
    oven_PointOrNoneOrRefusal best = oven_Oven_best_place(&cook->oven, cook->rush->recipe);
    require(best.kind == oven_PointOrNoneOrRefusal_ok, "use the recipe");
    if (!best.ok.is_some) return;
    center = best.ok.value;
  } else if (cook->loaded > cook->finished) {
    return;
  }

  open_door(cook);
  require(oven_Oven_load(&cook->oven, cook->rush->recipe, &center).kind == oven_IntOrRefusal_ok, "load a pizza");
  cook->loaded++;
}

static void list_pizza(const oven_PizzaReport *pizza, int second) {
  bool is_ready = pizza->doneness == oven_Doneness_ready;
  printf("%2d:%02d  %s  at %3d,%3d  base", second / 60, second % 60,
         is_ready ? "ready" : "burnt", (int)pizza->place.x, (int)pizza->place.y);
  for (size_t i = 0; i < pizza->wedges.size; i++) printf(" %2.0f", pizza->wedges.data[i].base);
  printf("  top");
  for (size_t i = 0; i < pizza->wedges.size; i++) printf(" %2.0f", pizza->wedges.data[i].top);
  printf("\n");
}

static void finish(Cook *cook, int64_t id) {
  open_door(cook);
  oven_PizzaReportOrRefusal taken = oven_Oven_take_out(&cook->oven, id);
  require(taken.kind == oven_PizzaReportOrRefusal_ok, "take a pizza out");

  oven_PizzaReport *pizza = &taken.ok;
  if (cook->rush->lists_pizzas) list_pizza(pizza, cook->second);
  cook->finished++;
  cook->served += pizza->doneness == oven_Doneness_ready;
  oven_drop_PizzaReport(pizza);
}

static bool is_half_baked(const oven_PizzaReport *pizza, const oven_Recipe *recipe) {
  double total = 0;
  for (size_t i = 0; i < pizza->wedges.size; i++) total += pizza->wedges.data[i].base;
  return total / pizza->wedges.size > 0.6 * recipe->base.least;
}

static void tend_pizzas(Cook *cook) {
  oven_PizzaReportList pizzas = oven_Oven_all_pizzas(&cook->oven);
  for (size_t i = 0; i < pizzas.size; i++) {
    const oven_PizzaReport *pizza = &pizzas.data[i];
    if (pizza->doneness != oven_Doneness_underdone) {
      finish(cook, pizza->id);
    } else if (cook->is_veteran && pizza->angle == 0 && is_half_baked(pizza, cook->rush->recipe)) {
      open_door(cook);
      require(oven_Oven_turn(&cook->oven, pizza->id, 180).kind == oven_NothingOrRefusal_ok, "turn a pizza");
    }
  }

  oven_drop_PizzaReportList(&pizzas);
}

// Draws the dome's floor with the fire at the top and the door at the bottom.
static void draw_floor(const oven_Oven *oven) {
  static const char shades[] = ".:-=+*#%@";
  for (int y = 975; y > 0; y -= 50) {
    for (int x = 12; x < 1000; x += 25) {
      oven_F64OrNone stone = oven_Oven_floor_temperature(oven, &(oven_Point){x, y});
      int shade = (int)(stone.value - 310) / 20;
      putchar(stone.is_some ? shades[shade < 0 ? 0 : shade > 8 ? 8 : shade] : ' ');
    }

    puts(y == 975 ? "  . is under 330 C, and @ is over 470" : "");
  }
}

static Cook new_cook(const Rush *rush, bool is_veteran) {
  oven_OvenOrBadLayout built = oven_Oven_new(rush->layout);
  require(built.kind == oven_OvenOrBadLayout_ok, "build the oven");
  return (Cook){.rush = rush, .is_veteran = is_veteran, .oven = built.ok};
}

static void work_rush(Cook *cook) {
  const Rush *rush = cook->rush;
  for (; cook->finished < rush->orders; cook->second++) {
    tend_pizzas(cook);
    if (cook->loaded < rush->orders && cook->second >= cook->loaded * rush->seconds_between_orders) start_order(cook);
    if (cook->second >= cook->close_door_at) oven_Oven_close_door(&cook->oven);
    require(oven_Oven_advance(&cook->oven, 1000).kind == oven_NothingOrRefusal_ok, "let a second pass");
  }
}

static void show_dome(const char *name, bool is_veteran) {
  Cook cook = new_cook(&dome_rush, is_veteran);
  printf("The %s:\n", name);
  work_rush(&cook);
  draw_floor(&cook.oven);
  printf("The %s served %d of %d.\n\n", name, cook.served, cook.finished);
  oven_drop_Oven(&cook.oven);
}

static void show_deck(int floor_dial) {
  Cook cook = new_cook(&deck_rush, true);
  require(oven_Oven_set_floor_dial(&cook.oven, floor_dial).kind == oven_NothingOrRefusal_ok, "set the floor dial");
  work_rush(&cook);
  printf("With the floor burner %s, the veteran served %d of %d on the deck, and its meter read %.1f kWh.\n",
         floor_dial == 0 ? "off" : "on", cook.served, cook.finished, oven_Oven_floor_joules(&cook.oven) / 3.6e6);
  oven_drop_Oven(&cook.oven);
}

int main(void) {
  show_dome("rookie", false);
  show_dome("veteran", true);
  show_deck(0);
  show_deck(300);
}
