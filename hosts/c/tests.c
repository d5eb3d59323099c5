// Tests the library through its C interface.
#include <stdio.h>
#include <stdlib.h>
#include <time.h>
#include "pipework.h"

#define EXPECT(condition)                                          \
  do {                                                             \
    if (!(condition)) {                                            \
      printf("%s:%d: FAILED: %s\n", __FILE__, __LINE__, #condition); \
      exit(1);                                                     \
    }                                                              \
  } while (0)

#define EXPECT_OK(call) EXPECT((call).kind == pipework_NothingOrRefusal_ok)

static bool is_refused(pipework_NothingOrRefusal answer, pipework_Refusal why) {
  return answer.kind == pipework_NothingOrRefusal_failed && answer.failed == why;
}

enum { CAPACITY = 1000000 };

// Makes a plant with `line_count` lines of suction pipe, pump and delivery pipe, which come after the
// vats in the list of places. Vat n has valves 2n and 2n + 1 to line n % line_count, and each line's
// pipes are joined to the next line's. Every valve is reported shut.
static pipework_Plant make_plant(int vat_count, int line_count) {
  size_t place_count = vat_count + 3 * line_count, valve_count = 0;
  pipework_Place *places = calloc(place_count, sizeof *places);
  pipework_Valve *valves = calloc(2 * vat_count + 4 * line_count, sizeof *valves);
  EXPECT(places && valves);
  for (int vat = 0; vat < vat_count; vat++) {
    int suction = vat_count + 3 * (vat % line_count);
    places[vat] = (pipework_Place){.kind = pipework_Place_vat, .vat = CAPACITY};
    valves[valve_count++] = (pipework_Valve){vat, suction};
    valves[valve_count++] = (pipework_Valve){suction + 2, vat};
  }
  for (int line = 0; line < line_count; line++) {
    int suction = vat_count + 3 * line, pump = suction + 1, delivery = suction + 2;
    places[suction].kind = pipework_Place_suction_pipe;
    places[pump].kind = pipework_Place_pump;
    places[delivery].kind = pipework_Place_delivery_pipe;
    valves[valve_count++] = (pipework_Valve){suction, pump};
    valves[valve_count++] = (pipework_Valve){pump, delivery};
    if (line == 0) continue;
    valves[valve_count++] = (pipework_Valve){suction - 3, suction};
    valves[valve_count++] = (pipework_Valve){delivery - 3, delivery};
  }

  pipework_PlantOrBadLayout made = pipework_Plant_new(
    (pipework_PlaceSlice){places, place_count}, (pipework_ValveSlice){valves, valve_count},
    (pipework_HarmlessChangeSlice){NULL, 0}, true);
  free(places);  // The plant has its own copies.
  free(valves);
  EXPECT(made.kind == pipework_PlantOrBadLayout_ok);
  for (size_t valve = 0; valve < valve_count; valve++) {
    EXPECT_OK(pipework_Plant_report_valve(&made.ok, (int64_t)valve, pipework_Position_shut));
  }
  return made.ok;
}

// Works the valves as ordered, apart from `stuck`, and returns the first order of another kind.
static pipework_OrderOrNone work_valves(pipework_Plant *plant, int64_t stuck) {
  pipework_OrderOrNone order;
  while ((order = pipework_Plant_next_order(plant)).is_some) {
    bool is_open = order.value.kind == pipework_Order_open_valve;
    if (!is_open && order.value.kind != pipework_Order_shut_valve) break;
    int64_t valve = is_open ? order.value.open_valve : order.value.shut_valve;
    if (valve == stuck) continue;
    EXPECT_OK(pipework_Plant_report_valve(plant, valve, is_open ? pipework_Position_open : pipework_Position_shut));
  }
  return order;
}

static void expect_start(pipework_Plant *plant, pipework_Job job) {
  pipework_OrderOrNone order = work_valves(plant, -1);
  EXPECT(order.is_some && order.value.kind == pipework_Order_start && order.value.start.job == job);
}

static pipework_RecordOrNone measure(pipework_Plant *plant, int64_t transfer, pipework_Job job, int64_t from, int64_t to) {
  pipework_RecordOrNoneOrRefusal answer =
    pipework_Plant_report_measurement(plant, transfer, job, &(pipework_Measurement){from, to});
  EXPECT(answer.kind == pipework_RecordOrNoneOrRefusal_ok);
  return answer.ok;
}

static void test_bad_input_is_refused(void) {
  pipework_PlantOrBadLayout made = pipework_Plant_new(
    (pipework_PlaceSlice){NULL, 0}, (pipework_ValveSlice){&(pipework_Valve){0, 1}, 1},
    (pipework_HarmlessChangeSlice){NULL, 0}, true);
  EXPECT(made.kind == pipework_PlantOrBadLayout_failed && made.failed.kind == pipework_BadLayout_bad_valve);

  pipework_Plant plant = make_plant(3, 1);
  pipework_Request request = {.transfer = 1, .from = INT64_MIN, .to = 1, .liters = INT64_MAX};
  EXPECT(is_refused(pipework_Plant_request(&plant, &request), pipework_Refusal_not_two_vats));
  request.from = 0;
  EXPECT(is_refused(pipework_Plant_request(&plant, &request), pipework_Refusal_bad_amount));
  EXPECT(is_refused(pipework_Plant_report_valve(&plant, INT64_MAX, pipework_Position_open), pipework_Refusal_no_such_valve));
  EXPECT(is_refused(pipework_Plant_report_ended(&plant, 1, pipework_Job_pump), pipework_Refusal_no_such_transfer));
  EXPECT(pipework_Plant_cancel(&plant, 1).kind == pipework_BoolOrRefusal_failed);
  EXPECT(is_refused(pipework_Plant_request_stocktake(&plant, 1, INT64_MIN), pipework_Refusal_not_a_vat));
  EXPECT(is_refused(pipework_Plant_report_stocktake(&plant, 1, 0), pipework_Refusal_no_such_transfer));
  EXPECT(is_refused(pipework_Plant_bring_forward(&plant, 0, INT64_MAX), pipework_Refusal_bad_amount));
  EXPECT(is_refused(pipework_Plant_declare(&plant, 0, INT64_MIN), pipework_Refusal_balance_unknown));
  EXPECT(pipework_Plant_book(&plant, INT64_MAX).kind == pipework_BookOrRefusal_failed);
  EXPECT(is_refused(pipework_Plant_take_out_of_service(&plant, INT64_MIN), pipework_Refusal_no_such_valve));
  EXPECT(is_refused(pipework_Plant_put_back_in_service(&plant, INT64_MAX), pipework_Refusal_no_such_valve));
  EXPECT(pipework_Plant_is_out_of_service(&plant, -1).kind == pipework_BoolOrRefusal_failed);
  EXPECT(!pipework_Plant_next_entry(&plant).is_some);
  EXPECT(!pipework_Plant_next_order(&plant).is_some);
  pipework_drop_Plant(&plant);
}

static void test_a_side_branch_holds_up_the_pump_and_then_stops_it(void) {
  enum { BRANCH = 5 };  // It leads from the delivery pipe to vat 2.
  pipework_Plant plant = make_plant(3, 1);
  EXPECT_OK(pipework_Plant_request(&plant, &(pipework_Request){.transfer = 7, .from = 0, .to = 1, .liters = 500}));
  pipework_IntList route = pipework_Plant_route(&plant, 7);
  EXPECT(route.size == 5 && route.data[0] == 0 && route.data[4] == 1);
  pipework_drop_IntList(&route);

  expect_start(&plant, pipework_Job_opening_measurement);
  EXPECT(!measure(&plant, 7, pipework_Job_opening_measurement, 800, 0).is_some);
  EXPECT(!work_valves(&plant, BRANCH).is_some);
  EXPECT_OK(pipework_Plant_report_valve(&plant, BRANCH, pipework_Position_shut));
  expect_start(&plant, pipework_Job_pump);

  EXPECT_OK(pipework_Plant_report_valve(&plant, BRANCH, pipework_Position_open));
  pipework_OrderOrNone order = pipework_Plant_next_order(&plant);
  EXPECT(order.is_some && order.value.kind == pipework_Order_stop && order.value.stop.job == pipework_Job_pump);
  EXPECT_OK(pipework_Plant_report_ended(&plant, 7, pipework_Job_pump));
  expect_start(&plant, pipework_Job_drain);
  EXPECT_OK(pipework_Plant_report_ended(&plant, 7, pipework_Job_drain));
  expect_start(&plant, pipework_Job_closing_measurement);

  pipework_RecordOrNone record = measure(&plant, 7, pipework_Job_closing_measurement, 600, 160);
  EXPECT(record.is_some && record.value.sent == 200 && record.value.received == 160 && record.value.difference == 40);
  EXPECT(record.value.outcome.kind == pipework_Outcome_valve_fault && record.value.outcome.valve_fault == BRANCH);
  pipework_drop_Plant(&plant);
}

// This is far larger than any distillery, with all of its requests made at once.
static void test_a_large_plant_accounts_for_every_liter(bool has_bad_valve) {
  enum { VATS = 500, LINES = 50, REQUESTS = 5000 };
  enum { BAD_VALVE = 1098 };  // It leads to the middle line's pump.
  pipework_Plant plant = make_plant(VATS, LINES);
  if (has_bad_valve) EXPECT_OK(pipework_Plant_take_out_of_service(&plant, BAD_VALVE));
  int64_t liters[VATS];
  for (int vat = 0; vat < VATS; vat++) liters[vat] = CAPACITY / 2;
  for (int n = 0; n < REQUESTS; n++) {
    int from = n * 37 % VATS, to = (from + 1 + n % 7) % VATS;
    EXPECT_OK(pipework_Plant_request(
      &plant, &(pipework_Request){.transfer = n, .from = from, .to = to, .liquid = n % 3, .liters = 100 + n % 900}));
  }

  int64_t record_count = 0, stated = 0;
  int most_at_once = 0;
  for (;;) {
    pipework_Task tasks[LINES];
    int task_count = 0;
    pipework_OrderOrNone order;
    while ((order = work_valves(&plant, -1)).is_some) {
      EXPECT(order.value.kind == pipework_Order_start && task_count < LINES);
      tasks[task_count++] = order.value.start;
    }
    if (task_count == 0) break;
    if (task_count > most_at_once) most_at_once = task_count;

    for (pipework_Task *task = tasks; task < tasks + task_count; task++) {
      if (task->job == pipework_Job_opening_measurement || task->job == pipework_Job_closing_measurement) {
        pipework_RecordOrNone record = measure(&plant, task->transfer, task->job, liters[task->from], liters[task->to]);
        if (!record.is_some) continue;
        EXPECT(record.value.sent == task->liters && record.value.difference == task->transfer % 5);
        record_count++;
        stated += record.value.difference;
        continue;
      }
      if (task->job == pipework_Job_pump) {
        liters[task->from] -= task->liters;
        liters[task->to] += task->liters - task->transfer % 5;
      }
      EXPECT_OK(pipework_Plant_report_ended(&plant, task->transfer, task->job));
    }
  }

  int64_t in_vats = 0;
  for (int vat = 0; vat < VATS; vat++) in_vats += liters[vat];
  EXPECT(record_count == REQUESTS && most_at_once > 1);
  EXPECT(in_vats + stated == (int64_t)VATS * CAPACITY / 2);

  int64_t balances[VATS] = {0}, entry_count = 0;
  for (pipework_EntryOrNone entry; (entry = pipework_Plant_next_entry(&plant)).is_some; entry_count++) {
    balances[entry.value.vat] += entry.value.change;
  }
  EXPECT(entry_count == 4 * REQUESTS);
  for (int vat = 0; vat < VATS; vat++) EXPECT(balances[vat] == liters[vat]);
  pipework_drop_Plant(&plant);
}

static void test_every_stray_of_a_large_plant_is_ordered_shut_once(void) {
  enum { VATS = 500, LINES = 50, VALVES = 2 * VATS + 4 * LINES - 2 };
  pipework_Plant plant = make_plant(VATS, LINES);
  for (int valve = 0; valve < VALVES; valve++) {
    EXPECT_OK(pipework_Plant_report_valve(&plant, valve, pipework_Position_unknown));
  }

  int order_counts[VALVES] = {0};
  pipework_OrderOrNone order;
  while ((order = pipework_Plant_next_order(&plant)).is_some) {
    EXPECT(order.value.kind == pipework_Order_shut_valve);
    int64_t valve = order.value.shut_valve;
    EXPECT(++order_counts[valve] == 1);
    bool is_jammed = valve % 2 == 0;
    EXPECT_OK(pipework_Plant_report_valve(&plant, valve, is_jammed ? pipework_Position_open : pipework_Position_shut));
  }

  for (int valve = 0; valve < VALVES; valve++) EXPECT(order_counts[valve] == 1);
  pipework_drop_Plant(&plant);
}

static void test_many_entries_wait_and_come_in_order(void) {
  enum { DECLARATIONS = 200000 };
  clock_t start = clock();
  pipework_Plant plant = make_plant(3, 1);
  EXPECT_OK(pipework_Plant_bring_forward(&plant, 0, 0));
  for (int n = 0; n < DECLARATIONS; n++) EXPECT_OK(pipework_Plant_declare(&plant, 0, 1));
  for (int balance = 0; balance <= DECLARATIONS; balance++) {
    pipework_EntryOrNone entry = pipework_Plant_next_entry(&plant);
    EXPECT(entry.is_some && entry.value.balance == balance && !entry.value.number.is_some);
  }
  EXPECT(!pipework_Plant_next_entry(&plant).is_some);
  EXPECT(clock() - start < 2 * CLOCKS_PER_SEC);
  pipework_drop_Plant(&plant);
}

static void test_every_vat_of_a_large_plant_has_its_stock_taken_at_once(void) {
  enum { VATS = 500, LINES = 50 };
  pipework_Plant plant = make_plant(VATS, LINES);
  for (int vat = 0; vat < VATS; vat++) {
    EXPECT_OK(pipework_Plant_bring_forward(&plant, vat, pipework_max_liters));
    EXPECT(pipework_Plant_next_entry(&plant).is_some);
    EXPECT_OK(pipework_Plant_report_valve(&plant, 2 * vat, pipework_Position_open));
    EXPECT_OK(pipework_Plant_request_stocktake(&plant, vat, vat));
  }

  for (int vat = 0; vat < VATS; vat++) expect_start(&plant, pipework_Job_stocktake);
  for (int vat = 0; vat < VATS; vat++) {
    EXPECT_OK(pipework_Plant_report_stocktake(&plant, vat, vat));
    pipework_EntryOrNone entry = pipework_Plant_next_entry(&plant);
    EXPECT(entry.is_some && entry.value.vat == vat && entry.value.change == vat - pipework_max_liters);
    EXPECT(entry.value.suspect.is_some && entry.value.suspect.value == 2 * vat);
    pipework_BookOrRefusal book = pipework_Plant_book(&plant, vat);
    EXPECT(book.kind == pipework_BookOrRefusal_ok && book.ok.balance.is_some && book.ok.balance.value == vat);
    EXPECT(!book.ok.suspect.is_some);
  }

  EXPECT(!pipework_Plant_next_order(&plant).is_some);
  pipework_drop_Plant(&plant);
}

static void test_a_large_plant_waits_until_its_valves_are_put_back(void) {
  enum { VATS = 500, LINES = 50, VALVES = 2 * VATS + 4 * LINES - 2, REQUESTS = 5000 };
  pipework_Plant plant = make_plant(VATS, LINES);
  for (int valve = 0; valve < VALVES; valve++) EXPECT_OK(pipework_Plant_take_out_of_service(&plant, valve));
  for (int n = 0; n < REQUESTS; n++) {
    int from = n % VATS, to = (from + LINES) % VATS;  // Both are on line n % LINES.
    EXPECT_OK(pipework_Plant_request(&plant, &(pipework_Request){.transfer = n, .from = from, .to = to, .liters = 100}));
  }
  EXPECT(!pipework_Plant_next_order(&plant).is_some);

  for (int valve = 0; valve < VALVES; valve++) {
    pipework_BoolOrRefusal is_out = pipework_Plant_is_out_of_service(&plant, valve);
    EXPECT(is_out.kind == pipework_BoolOrRefusal_ok && is_out.ok);
    EXPECT_OK(pipework_Plant_put_back_in_service(&plant, valve));
  }

  for (int n = 0; n < REQUESTS; n++) EXPECT(pipework_Plant_is_waiting(&plant, n) == (n >= LINES));
  pipework_drop_Plant(&plant);
}

int main(void) {
  test_bad_input_is_refused();
  test_a_side_branch_holds_up_the_pump_and_then_stops_it();
  test_a_large_plant_accounts_for_every_liter(false);
  test_a_large_plant_accounts_for_every_liter(true);
  test_every_stray_of_a_large_plant_is_ordered_shut_once();
  test_many_entries_wait_and_come_in_order();
  test_every_vat_of_a_large_plant_has_its_stock_taken_at_once();
  test_a_large_plant_waits_until_its_valves_are_put_back();
  puts("The C tests passed.");
  return 0;
}
