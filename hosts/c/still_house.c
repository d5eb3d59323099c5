// A small plant program. Its valves, pumps and vats are simulated, and it prints what it's told to do.
#include <inttypes.h>
#include <stdio.h>
#include <stdlib.h>
#include "pipework.h"

#define COUNT(array) (sizeof(array) / sizeof((array)[0]))

//  FEINTS_RECEIVER --+                                    +-- CHARGER
//                    +-- SUCTION -- PUMP -- DELIVERY -----+
//  SPIRIT_RECEIVER --+                                    +-- WAREHOUSE_VAT
enum { FEINTS_RECEIVER, SPIRIT_RECEIVER, CHARGER, WAREHOUSE_VAT, SUCTION, PUMP, DELIVERY };
enum { FEINTS, NEW_MAKE };

static const pipework_Place places[] = {
  [FEINTS_RECEIVER] = {.kind = pipework_Place_vat, .vat = 12000},
  [SPIRIT_RECEIVER] = {.kind = pipework_Place_vat, .vat = 8000},
  [CHARGER] = {.kind = pipework_Place_vat, .vat = 12000},
  [WAREHOUSE_VAT] = {.kind = pipework_Place_vat, .vat = 30000},
  [SUCTION] = {.kind = pipework_Place_suction_pipe},
  [PUMP] = {.kind = pipework_Place_pump},
  [DELIVERY] = {.kind = pipework_Place_delivery_pipe},
};

static const pipework_Valve valves[] = {
  {FEINTS_RECEIVER, SUCTION}, {SPIRIT_RECEIVER, SUCTION}, {SUCTION, PUMP},
  {PUMP, DELIVERY},           {DELIVERY, CHARGER},        {DELIVERY, WAREHOUSE_VAT},
};
enum { CHARGER_VALVE = 4 };

// New make does no harm to feints, but feints would spoil new make.
static const pipework_HarmlessChange harmless[] = {{.earlier = NEW_MAKE, .later = FEINTS}};

// The simulated hardware. Each drain leaves a little behind, and the charger will spring a leak.
enum { LEFT_IN_PIPES = 3, LEAKED = 40 };
static int64_t liters[] = {[FEINTS_RECEIVER] = 9000, [SPIRIT_RECEIVER] = 5200, [CHARGER] = 0, [WAREHOUSE_VAT] = 14000};

static void refused(pipework_Refusal why) {
  fprintf(stderr, "refused, for reason %d\n", why);
  exit(1);
}

static void check(pipework_NothingOrRefusal answer) {
  if (answer.kind == pipework_NothingOrRefusal_failed) refused(answer.failed);
}

static void file_record(const pipework_Record *record) {
  printf("RECORD %" PRId64 ": sent %" PRId64 " = received %" PRId64 " + difference %" PRId64 "%s\n",
         record->request.transfer, record->sent, record->received, record->difference,
         record->outcome.kind == pipework_Outcome_pumped ? "" : " (not completed)");
}

static void file_entry(const pipework_Entry *entry) {
  static const char *const kinds[] = {
    [pipework_EntryKind_first] = "first",       [pipework_EntryKind_checked] = "checked",
    [pipework_EntryKind_sent] = "sent",         [pipework_EntryKind_received] = "received",
    [pipework_EntryKind_declared] = "declared",
  };
  printf("ENTRY for vat %" PRId64 ": %s %+" PRId64 ", balance %" PRId64, entry->vat, kinds[entry->kind], entry->change,
         entry->balance);
  if (entry->number.is_some) printf(", by %" PRId64, entry->number.value);
  if (entry->suspect.is_some) printf(", suspect valve %" PRId64, entry->suspect.value);
  putchar('\n');
}

static void measure(pipework_Plant *plant, const pipework_Task *task) {
  pipework_Measurement seen = {.from = liters[task->from], .to = liters[task->to]};
  printf("  measure: %" PRId64 " and %" PRId64 " liters\n", seen.from, seen.to);
  pipework_RecordOrNoneOrRefusal answer = pipework_Plant_report_measurement(plant, task->transfer, task->job, &seen);
  if (answer.kind == pipework_RecordOrNoneOrRefusal_failed) refused(answer.failed);
  if (answer.ok.is_some) file_record(&answer.ok.value);
}

// A real plant would begin the task here, and report from its main loop when it has ended.
static void perform(pipework_Plant *plant, const pipework_Task *task) {
  switch (task->job) {
    case pipework_Job_opening_measurement:
    case pipework_Job_closing_measurement:
      measure(plant, task);
      return;
    case pipework_Job_stocktake:
      printf("  take stock: %" PRId64 " liters\n", liters[task->from]);
      check(pipework_Plant_report_stocktake(plant, task->transfer, liters[task->from]));
      return;
    case pipework_Job_pump:
      printf("  pump %" PRId64 " liters\n", task->liters);
      liters[task->from] -= task->liters;
      liters[task->to] += task->liters;
      break;
    case pipework_Job_drain:
      puts("  drain");
      liters[task->to] -= LEFT_IN_PIPES;
      break;
    case pipework_Job_rinse:
      puts("  rinse");
      break;
  }
  check(pipework_Plant_report_ended(plant, task->transfer, task->job));
}

static void obey(pipework_Plant *plant, const pipework_Order *order) {
  switch (order->kind) {
    case pipework_Order_shut_valve:
      printf("  shut valve %" PRId64 "\n", order->shut_valve);
      check(pipework_Plant_report_valve(plant, order->shut_valve, pipework_Position_shut));
      break;
    case pipework_Order_open_valve:
      printf("  open valve %" PRId64 "\n", order->open_valve);
      check(pipework_Plant_report_valve(plant, order->open_valve, pipework_Position_open));
      break;
    case pipework_Order_start:
      perform(plant, &order->start);
      break;
    case pipework_Order_stop:
      puts("  stop");
      check(pipework_Plant_report_ended(plant, order->stop.transfer, order->stop.job));
      break;
  }
}

static void obey_all(pipework_Plant *plant) {
  pipework_OrderOrNone order;
  while ((order = pipework_Plant_next_order(plant)).is_some) obey(plant, &order.value);
}

int main(void) {
  pipework_PlantOrBadLayout made = pipework_Plant_new(
    (pipework_PlaceSlice){places, COUNT(places)}, (pipework_ValveSlice){valves, COUNT(valves)},
    (pipework_HarmlessChangeSlice){harmless, COUNT(harmless)}, true);
  if (made.kind == pipework_PlantOrBadLayout_failed) {
    fprintf(stderr, "bad layout, for reason %d\n", made.failed.kind);
    return 1;
  }

  pipework_Plant *plant = &made.ok;
  for (size_t valve = 0; valve < COUNT(valves); valve++) {
    check(pipework_Plant_report_valve(plant, (int64_t)valve, pipework_Position_shut));
  }

  // Both need the one pump, so the second waits.
  check(pipework_Plant_request(plant, &(pipework_Request){
    .transfer = 101, .from = FEINTS_RECEIVER, .to = CHARGER, .liquid = FEINTS, .liters = 9000}));
  check(pipework_Plant_request(plant, &(pipework_Request){
    .transfer = 102, .from = SPIRIT_RECEIVER, .to = WAREHOUSE_VAT, .liquid = NEW_MAKE, .liters = 5000}));
  obey_all(plant);

  // The charger's valve leaks while it stands idle, and a stocktake finds out how much.
  check(pipework_Plant_report_valve(plant, CHARGER_VALVE, pipework_Position_open));
  liters[CHARGER] -= LEAKED;
  obey_all(plant);
  check(pipework_Plant_request_stocktake(plant, 103, CHARGER));
  obey_all(plant);

  pipework_EntryOrNone entry;
  while ((entry = pipework_Plant_next_entry(plant)).is_some) file_entry(&entry.value);

  pipework_drop_Plant(plant);
  return 0;
}
