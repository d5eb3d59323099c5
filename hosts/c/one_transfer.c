#include <stdio.h>
#include <stdlib.h>
#include "pipework.h"

static void check(pipework_NothingOrRefusal answer) {
  if (answer.kind == pipework_NothingOrRefusal_failed) exit(1);
}

int main(void) {
  const pipework_Place places[] = {
    {.kind = pipework_Place_vat, .vat = 30000}, {.kind = pipework_Place_suction_pipe},
    {.kind = pipework_Place_pump},              {.kind = pipework_Place_delivery_pipe},
    {.kind = pipework_Place_vat, .vat = 30000},
  };
  const pipework_Valve valves[] = {{0, 1}, {1, 2}, {2, 3}, {3, 4}};  // Each joins two places.
  const bool are_pipes_clean = true;
  pipework_PlantOrBadLayout made = pipework_Plant_new(
    (pipework_PlaceSlice){places, 5}, (pipework_ValveSlice){valves, 4},
    (pipework_HarmlessChangeSlice){NULL, 0}, are_pipes_clean);
  if (made.kind == pipework_PlantOrBadLayout_failed) return 1;
  pipework_Plant *plant = &made.ok;

  pipework_Request request = {.transfer = 1, .from = 0, .to = 4, .liquid = 1, .liters = 500};
  check(pipework_Plant_request(plant, &request));

  pipework_Measurement gauges = {.from = 9000, .to = 0};
  for (pipework_OrderOrNone next; (next = pipework_Plant_next_order(plant)).is_some;) {
    pipework_Order order = next.value;
    if (order.kind == pipework_Order_shut_valve) {
      check(pipework_Plant_report_valve(plant, order.shut_valve, pipework_Position_shut));
    } else if (order.kind == pipework_Order_open_valve) {
      check(pipework_Plant_report_valve(plant, order.open_valve, pipework_Position_open));
    } else if (order.kind == pipework_Order_stop) {
      check(pipework_Plant_report_ended(plant, order.stop.transfer, order.stop.job));
    } else if (order.start.job == pipework_Job_opening_measurement ||
               order.start.job == pipework_Job_closing_measurement) {
      pipework_RecordOrNoneOrRefusal answer =
        pipework_Plant_report_measurement(plant, order.start.transfer, order.start.job, &gauges);
      if (answer.kind == pipework_RecordOrNoneOrRefusal_failed) return 1;
      if (!answer.ok.is_some) continue;
      pipework_Record record = answer.ok.value;
      printf("sent %lld = received %lld + difference %lld\n", (long long)record.sent,
             (long long)record.received, (long long)record.difference);
    } else {  // The job is to pump, drain or rinse.
      if (order.start.job == pipework_Job_pump) gauges = (pipework_Measurement){8500, 497};
      check(pipework_Plant_report_ended(plant, order.start.transfer, order.start.job));
    }
  }

  pipework_drop_Plant(plant);
}
