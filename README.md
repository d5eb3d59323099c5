# Pipework
Pipework is a library for the C program that works a distillery's valves and pumps. It finds routes between vats, keeps simultaneous transfers apart, pauses for the excise clerk's measurements, and keeps a book for each vat. It touches no hardware and has no clock. Your plant program reports what happens, and asks what to do next.

## Run a transfer
This program, [hosts/c/one_transfer.c](hosts/c/one_transfer.c), moves 500 liters between two vats. It pretends that each order is carried out at once.

```c
#include <stdio.h>
#include <stdlib.h>
#include "pipework.h"

static void check(pipework_NothingOrRefusal answer) {
  if (answer.kind == pipework_NothingOrRefusal_failed) exit(1);
}

int main(void) {
  const pipework_Place places[] = {
    {.kind = pipework_Place_vat, .vat = 30000}, {.kind = pipework_Place_suction_pipe},
    {.kind = pipework_Place_pump},              {.kind = pipework_Place_delivery_pipe},
    {.kind = pipework_Place_vat, .vat = 30000},
  };
  const pipework_Valve valves[] = {{0, 1}, {1, 2}, {2, 3}, {3, 4}};  // Each joins two places.
  const bool are_pipes_clean = true;
  pipework_PlantOrBadLayout made = pipework_Plant_new(
    (pipework_PlaceSlice){places, 5}, (pipework_ValveSlice){valves, 4},
    (pipework_HarmlessChangeSlice){NULL, 0}, are_pipes_clean);
  if (made.kind == pipework_PlantOrBadLayout_failed) return 1;
  pipework_Plant *plant = &made.ok;

  pipework_Request request = {.transfer = 1, .from = 0, .to = 4, .liquid = 1, .liters = 500};
  check(pipework_Plant_request(plant, &request));

  pipework_Measurement gauges = {.from = 9000, .to = 0};
  for (pipework_OrderOrNone next; (next = pipework_Plant_next_order(plant)).is_some;) {
    pipework_Order order = next.value;
    if (order.kind == pipework_Order_shut_valve) {
      check(pipework_Plant_report_valve(plant, order.shut_valve, pipework_Position_shut));
    } else if (order.kind == pipework_Order_open_valve) {
      check(pipework_Plant_report_valve(plant, order.open_valve, pipework_Position_open));
    } else if (order.kind == pipework_Order_stop) {
      check(pipework_Plant_report_ended(plant, order.stop.transfer, order.stop.job));
    } else if (order.start.job == pipework_Job_opening_measurement ||
               order.start.job == pipework_Job_closing_measurement) {
      pipework_RecordOrNoneOrRefusal answer =
        pipework_Plant_report_measurement(plant, order.start.transfer, order.start.job, &gauges);
      if (answer.kind == pipework_RecordOrNoneOrRefusal_failed) return 1;
      if (!answer.ok.is_some) continue;
      pipework_Record record = answer.ok.value;
      printf("sent %lld = received %lld + difference %lld\n", (long long)record.sent,
             (long long)record.received, (long long)record.difference);
    } else {  // The job is to pump, drain or rinse.
      if (order.start.job == pipework_Job_pump) gauges = (pipework_Measurement){8500, 497};
      check(pipework_Plant_report_ended(plant, order.start.transfer, order.start.job));
    }
  }

  pipework_drop_Plant(plant);
}
```

Build and run it from this folder:

```sh
stet release pipework.stet --lib c -o dist/c
cc -O2 -iquote dist/c hosts/c/one_transfer.c dist/c/libpipework.a -pthread -o dist/one_transfer
dist/one_transfer
```

It prints the transfer's record, in which a positive difference is a shortfall and a negative one is a surplus:

```text
sent 500 = received 497 + difference 3
```

[hosts/c/still_house.c](hosts/c/still_house.c) is a longer example, with two transfers, a rinse, a leak and a stocktake.

## How a transfer goes
A *route* leads from a vat through suction pipes, one pump and delivery pipes to another vat. Any other valve that touches one of those is a *side branch*, and is *beside* the route. A valve is *confirmed* when its latest report agrees with its latest order, and came after it. It *strays* when it's reported to have left the position that it was ordered to. Every valve starts out as if it had been ordered shut.

Once a request has a route, the orders come in this sequence:

1. Shut every valve on or beside the route that isn't confirmed shut, and rinse the pipes if this liquid needs it.
2. Take the opening measurement of both vats.
3. Shut each side branch again. Once they're confirmed, open the route, with the sending vat's valve last.
4. Run the pump. Your program stops it at the requested amount.
5. Shut the sending vat's valve, and drain the pipes into the receiving vat.
6. Shut the route, and rinse it if the next liquid needs that.
7. Take the closing measurement, which returns the record.

[NOTES.md](NOTES.md) has the finer rules, such as what happens after a fault.

## The calls
Each name begins with `pipework_Plant_`, and dist/c/pipework.h describes every call and type. Call a plant from one thread at a time. Answer each job once, even if it ends by itself just as it's told to stop.

| Call | What it does |
|-|-|
| `new` | It takes the vats, pipes, pumps and valves, and the changes of liquid that need no rinse. |
| `request`, `request_stocktake` | They ask for a transfer, or for one vat to be measured. You number both from one series. |
| `cancel` | It calls off either, and retries the orders that its valves haven't obeyed. A pump stops only through `next_order`. |
| `next_order` | It returns one order, to be carried out at once. Call it until there are none after each `request`, `request_stocktake`, `cancel`, `report_valve`, `report_measurement`, `report_stocktake`, `report_ended`, `take_out_of_service` or `put_back_in_service`. |
| `report_valve` | It takes a valve's position. Report every change, and answer every order, even if the valve didn't have to move. |
| `report_measurement`, `report_stocktake` | They take the liters in a transfer's two vats, or in a stocktake's one. |
| `report_ended` | It says that a pump, a drain or a rinse has ended, or that a job was stopped as ordered. |
| `is_waiting`, `route` | They show whether a request is still waiting, and which places it holds. |
| `take_out_of_service`, `put_back_in_service`, `is_out_of_service` | They set and show which valves new routes have to avoid. A transfer keeps the route that it has, so cancel one that's stuck and ask again. |
| `book`, `next_entry` | They return a vat's balance and suspect valve, and the oldest entry that hasn't been fetched. |
| `declare`, `bring_forward` | They enter liters that came or went some other way, and a balance from before a restart. |

A vat's balance is unknown until its first entry. The entries are of these kinds:

| Kind | Made by | Its change |
|-|-|-|
| `first` | An opening measurement, a stocktake or `bring_forward`, while the balance is unknown | The whole amount |
| `checked` | Any other opening measurement or stocktake | The measurement less the balance |
| `sent`, `received` | A closing measurement | Minus the amount sent, and plus the amount received |
| `declared` | `declare` | The amount that was declared |

## Limits
- A measurement above a vat's capacity is accepted, since a vat may really be overfull. So a mistyped one goes into the record and the book, or lets the pump start.
- A request keeps its turn only at its vats. One that needs two busy lines can be overtaken for as long as later requests keep coming.
- Routes avoid a stuck valve only once you take it out of service. A request with no other route may still be sent beside it and wait for it, and no route avoids a bad valve of its own vats.
- A request whose every route is out of service holds up later transfers and stocktakes at both its vats, until a valve is put back or it's canceled. Those hold up the requests behind them in turn, so the wait can spread to other vats.
- There's no way to say that a valve is blanked off. Each pump, drain, rinse and opening measurement waits for every side branch to be confirmed shut, even one that's out of service or that another transfer has ordered shut again. Any measurement waits for the valves of its vats.
- Nothing times out. Even after a cancel, a measured transfer holds its route and both vats until any drain or rinse is done, and every valve of that route and those vats is confirmed shut. So one silent or jammed valve can hold them until it's mended.
- If a valve is ordered shut before it has begun to open, and then opens late, that counts as a stray. After a cancel, the record names it. After another valve's stray, the record names that one, but a book may suspect the late one.
- Entries stay in memory until they're fetched, and take a few hundred bytes for each transfer.
- A number that isn't one of an enum's constants aborts the process, and so does running out of memory. `pipework_TRY` saves the process, but the plant is lost, with any entries that weren't fetched. To use it, compile dist/c/pipework_rt.c too, and read pipework_rt.h.

## What's proved
These rules hold for every layout and every sequence of calls, and the library has no overflow, bad index or other panic. The exact claims are under the same names in [pipework.stet](pipework.stet) and [src/book.stet](src/book.stet), and the header lists those on each call. A measurement *counts* unless it's refused, or its job was marked to be stopped before the answer came.

### Valves and pumps
- **Interlock.** A pump starts only when its whole route is confirmed open, and each side branch has been ordered shut and confirmed since the opening measurement. Only `report_valve` can confirm a valve.
- **As requested.** A pump is ordered to move the requested liters, and only if the opening measurement showed that much to send and room for it. It never starts after a cancel, or after a stray on or beside its route since that measurement.
- **Watched.** If a valve on or beside a job's route strays, the job is stopped before anything else is ordered. No valve there is ordered out of place while the job runs.
- **Shut off.** Any valve that's reported open or unknown is ordered shut before the orders run out, unless a transfer needs it open. While a side branch is leaking and its transfer has no job, the whole route is ordered shut too.
- **Rinsed.** Liquid is let only into pipes that are clean, or last held that liquid or one that it may follow. A stray leaves its pipes needing a rinse, and only a finished rinse makes them clean.
- **In order.** A transfer never goes back a step. Once its sending vat's valve has been ordered open, a drain has to finish before the closing measurement.

### Routes and turns
- **Kept apart.** No two transfers hold the same pipe, pump or vat. Each route is an unbroken line between the requested vats, through one pump.
- **In turn.** A request waits only while each route that it may take has a place that's held, or a vat that an older request is waiting for. It's never overtaken at its own vats.
- **Out of service.** No route is given through a valve that's out of service. A route is *clear* if no such valve touches its pipes or its pump, and a request that has a clear route, free or not, is never given any other. Taking a valve out or putting it back disturbs no transfer that's under way.
- **Never lost.** A measured transfer keeps its route until it gives its record, which it does once. No call drops a transfer that it doesn't name.
- **Acted on.** Good calls are accepted and take effect, and bad ones are refused and change nothing. When there's no order, each transfer that has a route is waiting for a job to end or for a valve to obey.

### Records and books
- **Balanced.** Each record's amount sent equals the amount received plus the stated difference, in whole liters. Sent and received are the two vats' changes between the measurements.
- **On the books.** No valve is opened before the opening measurement. A measurement or a rinse starts only when every valve of its vats is confirmed shut. A drain starts only when the way to the receiving vat is confirmed open, and the sending vat's valve and every side branch are confirmed shut.
- **First fault.** A record says `too_little` or `no_room` if the opening measurement showed that. Otherwise it names the first valve to stray on or beside its route since then. If none did, it says `canceled` for a cancel before the pump had stopped, and otherwise `pumped`, even if the pump stopped early.
- **Entered.** A measurement that counts makes one entry for each of its vats, which takes the balance to what was measured. Nothing else makes an entry but `declare` and `bring_forward`.
- **Adds up.** A vat's entries always add up to its balance.
- **Fetched once.** `next_entry` returns each entry exactly once, oldest first.
- **Suspected.** A book shows the first of its vat's valves to stray since the vat was last measured. The next measurement's entry names it and clears it.
- **Declared.** A declaration needs a known balance, and can't be 0. Only an unknown balance can be brought forward. Both need a vat that nothing holds, and keep its balance from 0 to `max_liters`.
- **Stocktakes.** A stocktake holds just its vat, opens no valve and gives no record. It counts only if that vat's valves were confirmed shut when it was ordered, and stayed shut until the answer.

### Where the proofs stop
- They're about what your program reports, so they can't catch a switch that lies or an order that's ignored. Orders have no numbers, so a late answer to an earlier order counts for the latest one if it agrees.
- They don't say that a transfer ever ends.
- A valve that only fails to obey hasn't strayed, so no record or book names it. If the sending vat's valve won't shut after the pump has stopped, more may run out, and the record still says `pumped`. Compare `sent` with the request.
- A record covers only its own two vats, between its two measurements. Any other leak shows only when that vat is next measured. A declaration or a balance brought forward is taken on trust until then.
- **Rinsed** doesn't cover the drain after a fault, which sends what's already in the pipes on to the receiving vat.
- They're about the Stet source, and calls that return. The code that copies values to and from C isn't proved. Most claims are made on each call, so a new call that changes a plant needs its own.

## What's only tested
- The route search ends, and finds the shortest free route that the request may take. It's compared with a search of every path.
- The orders run out and every transfer ends, if the plant obeys, its valves are in service and requests stop coming.
- A route that was shut for a leaking branch is all confirmed shut before it's opened for the drain. If no branch is leaking, it's left open.
- The sending vat's valve opens last, a stray away from the routes is shut before the transfers get their orders, and the older request gets a pipe that two want.
- A rinse for the next liquid comes before the closing measurement, and there's none if the pipes suit that liquid.
- The right reason is given for a refused layout, cancel, report, declaration or balance brought forward, and for a stocktake of a place that isn't a vat.
- The C callers work. One runs 5,000 queued requests on 500 vats in about a second, and fetches 200,001 entries in far less.

A model of the plumbing also runs overlapping transfers and stocktakes, with pumps that trip and valves that are slow, stray, jam or are out of service. It checks where liquid could go, each new route, each record and each entry.

`stet prove --thorough` checks the proofs, and `stet test --thorough --scripts` runs the tests, including the example above. The top of [pipework.tests](pipework.tests) says where a new test goes.
