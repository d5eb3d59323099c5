# Pipework
A library for a distillery's plant program, which is written in C. It finds and opens valve routes between vats, keeps simultaneous transfers apart, pauses for the excise clerk's measurements, and keeps a book for each vat. It touches no hardware and has no clock: the plant program reports what happens, and asks what to do next.

## Build it and run the demo

    stet release pipework.stet --lib c -o dist/c
    cc -O2 -iquote dist/c hosts/c/still_house.c dist/c/libpipework.a -pthread -o dist/still_house
    dist/still_house

[hosts/c/still_house.c](hosts/c/still_house.c) is a small caller to start from. It runs two transfers through a simulated pump, and then takes stock of a vat that has leaked. It prints each order, and records and entries such as these:

    RECORD 101: sent 9000 = received 8997 + difference 3
    ENTRY for vat 2: checked -40, balance 8957, by 103, suspect valve 4

## Calling it
The header, dist/c/pipework.h, describes every type. Each function's name begins with `pipework_Plant_`. Call a plant from one thread at a time, and free it with `pipework_drop_Plant`.

| Call | To |
|-|-|
| `new` | Describe the vats, pipes, pumps and valves, and the changes of liquid that need no rinse |
| `request`, `cancel` | Ask for a transfer, under a number of your own, or call it off. A cancel stops a pump only through `next_order`. It also retries the orders that its valves haven't obeyed |
| `next_order` | Get one order. After each `request`, `request_stocktake`, `cancel`, `report_valve`, `report_measurement`, `report_stocktake`, `report_ended`, `take_out_of_service` or `put_back_in_service`, call it until there are none, and carry out each at once |
| `report_valve` | Say where a valve is: on every change, and in answer to every order for it, even if it didn't have to move |
| `report_measurement` | Give the liters in both vats. The last measurement returns the transfer's record |
| `report_ended` | Say that a pump has stopped, a drain or a rinse is done, or a job was broken off as ordered |
| `is_waiting`, `route` | See whether a transfer has a route yet, and which places it holds |
| `take_out_of_service` | Keep new routes from going through a valve, and from going beside it if they can. A transfer that has its route keeps it, so cancel one that's stuck and ask again. Requests that can now start get their routes at once |
| `put_back_in_service` | Let routes use the valve again. Requests that can now start get their routes at once |
| `is_out_of_service` | See whether a valve has been taken out. None has in a new plant |
| `request_stocktake` | Ask for one vat to be measured, under a number from the same series. `cancel`, `is_waiting`, `route` and `report_ended` take that number too |
| `report_stocktake` | Give the liters in that vat, which makes the entry and ends the stocktake |
| `book` | Read a vat's balance and its suspect valve, at any time |
| `next_entry` | Get the oldest entry that hasn't been fetched, of any vat |
| `declare` | Say that liters went into a vat, or out of it, some other way |
| `bring_forward` | Give a vat's balance after a restart |

A route goes from a vat through suction pipes, one pump and delivery pipes to another vat. It's *clear* if no valve that's out of service touches its pipes or its pump. A request that has any clear route waits for a clear one to be free. Any other waits for a free one whose own valves are in service. Then the orders are:

1. Shut any valve on or beside the route that isn't known to be shut, and rinse the pipes if this liquid needs it.
2. Take the opening measurement.
3. Shut each side branch, even if it seems to be shut. Once they're confirmed, open the route, with the sending vat's valve last.
4. Pump. The plant program stops the pump at the requested amount.
5. Shut the sending vat's valve, and drain the pipes into the receiving vat. While a side branch is open or unknown, the whole route is shut, and the drain waits.
6. Shut the route, and rinse it if the next liquid needs that.
7. Take the closing measurement, which waits for no side branch but those of the two vats. A positive `difference` in the record is a shortfall.

A valve that's reported open or unknown is ordered shut even if no transfer is near it, so `next_order` may have an order when nothing has been requested.

Answer each job once, even if it ends by itself just as it's told to stop. [NOTES.md](NOTES.md) says what happens after a fault.

### The books
A vat's balance is unknown until its first entry. An entry gives the vat, a kind, the signed change, the new balance, the number of any transfer or stocktake that made it, and any suspect valve.

| Kind | Made by | Its change |
|-|-|-|
| `first` | An opening measurement, a stocktake or `bring_forward`, while the balance is unknown | The whole amount |
| `checked` | Any other opening measurement or stocktake | The measurement less the balance, so a loss is negative |
| `sent` | A closing measurement | Minus the record's amount sent |
| `received` | A closing measurement | The record's amount received |
| `declared` | `declare` | The amount that was declared |

A stocktake is ordered as a task whose job is `stocktake`, with its vat as both `from` and `to`.

## Limits
- A measurement above a vat's capacity is accepted, since a vat may really be overfull. So a mistyped one goes into the record, or lets the pump start.
- A request keeps its turn only at its vats. One that needs two busy lines can be overtaken for as long as later requests keep coming.
- A route doesn't avoid a valve that's stuck until the plant program takes it out of service.
- No pump, drain or rinse starts beside a valve that isn't confirmed shut, even one that's out of service, or that another transfer has ordered shut again. There's no way to say that a valve is blanked off. An opening measurement waits for it too, and so does any measurement of a vat that it touches. If a drain or a rinse is due, a silent or jammed side branch holds both vats until it's mended, even after a cancel.
- A request with no clear route may be sent beside a valve that's out of service, and wait for it. No route avoids a bad valve of its own vats.
- A request whose every route is out of service holds up later transfers and stocktakes at both its vats, until a valve is put back or it's canceled.
- If a cancel has a valve ordered shut before it has begun to open, and it then opens late, that counts as a stray, and the record names it. If it was ordered shut for another valve's stray, the record names that one, but a vat's book may suspect the late one.
- Entries are kept in memory until they're fetched, so a plant program that never fetches them grows by a few hundred bytes with each transfer.

## What's proved
These hold for every layout and every sequence of calls. The claims are in [pipework.stet](pipework.stet) and [src/book.stet](src/book.stet) under the same names, and the released header lists those on each call. The rules use these terms:

- A valve is *beside* a route, or is its *side branch*, if it isn't on the route but touches its pipes, its pump or its vats.
- A valve is *confirmed* when its latest report agrees with its latest order, and came after it. One that has had no order counts as ordered shut.
- A valve *strays* when it's reported to have left the position that it was ordered to. A first report of open or unknown counts too. A valve that just fails to obey an order hasn't strayed.
- A measurement *counts* unless it's refused, or its job was marked to be stopped before the answer came.
- A stocktake is treated as a transfer that hasn't had its opening measurement, and whose route is just its vat.

The rules are:

- **Interlock.** A pump is started only when each valve of its route is confirmed open, and each side branch has been ordered shut and confirmed since the opening measurement. Only `report_valve` can confirm a valve.
- **Kept apart.** No two transfers hold the same pipe, pump or vat at the same time. Except for a stocktake's, a route is an unbroken line of valves from the requested vat, through suction pipes, the pump that's named and delivery pipes, to the other requested vat.
- **Balanced.** Each record's amount sent equals the amount received plus the stated difference, in whole liters. Sent and received are exactly the two vats' changes between the record's measurements.
- **On the books.** No valve is opened and no pump is started before the opening measurement. A measurement or a rinse is ordered only when every valve of its vats is confirmed shut. A closing measurement also needs the route confirmed shut, and each other side branch ordered shut. A drain is ordered only when the way to the receiving vat is confirmed open, and the sending vat's valve and each side branch are confirmed shut.
- **Never lost.** A measured transfer keeps its route until it gives its record, which it does once. No call drops a transfer that it doesn't name.
- **As requested.** A pump is ordered to move the liters that were requested, only if the opening measurement showed that much to send and room for it. It's never started after a cancel, or if a valve on or beside its route has strayed since that measurement.
- **In order.** A transfer never goes back a stage. Once its sending vat's valve has been ordered open, a drain has to run to its end before the closing measurement. The same holds if that valve strays after the opening measurement, before anything else has gone wrong and before it's ordered open.
- **Watched.** If a valve on or beside a job's route is reported out of place, the job is marked to be stopped, and stops come before any other order. No valve there is ordered out of place while the job is meant to be running, and one that it needs open isn't ordered shut until it has stopped.
- **Shut off.** Away from the held routes, a valve that was last reported open or unknown is ordered shut before `next_order` runs out of orders. An order from before it last strayed, or from before a cancel beside it, doesn't count. No other valve there gets an order. A later transfer doesn't wait on such an order, or on one that a transfer left there when it ended. On or beside a held route, a valve that was last reported open or unknown is ordered shut too, without waiting for a job to stop, unless it's one that the transfer opens at that step. While a side branch was last reported open or unknown and the transfer has no job, every valve of the route is confirmed or ordered shut.
- **First fault.** A record says `too_little` or `no_room` if the opening measurement showed too little to send, or too little room. Otherwise it names the first valve that strayed on or beside its route after that measurement, even if a cancel came earlier. If none did, it says `canceled` for a cancel before the pump had stopped. Otherwise it says `pumped`, even if the pump stopped early, so compare `sent` with the request.
- **Rinsed.** The sending vat's valve is opened only if each pipe of the route is clean, or last held that liquid or one that it may follow. The pump starts only if no valve of those pipes has strayed since then. A liquid takes the place of the one before it only when its record shows some sent and some received. A valve that strays leaves its pipes needing a rinse, and only a rinse that runs to its end makes a pipe clean.
- **In turn.** A request waits for a route only while each route that it may take, under the next rule, has a place that a transfer holds, or a vat that an older request is waiting for. It's never overtaken at its own vats.
- **Out of service.** No route is given through a valve that's out of service, and a request that has a clear route, free or not, is never given any other. A valve is out from when it's taken out until it's put back, and at no other time. Neither call changes a route that's held, a job, a valve's orders and reports, a pipe or a book, and repeating one changes nothing.
- **Adds up.** A vat's entries always add up to its balance, and it has none while that's unknown.
- **Fetched once.** `next_entry` returns each entry exactly once, oldest first, and has none only when all have been fetched.
- **Entered.** After a measurement that counts, each measured vat's balance is what was measured. That makes one entry for each, the sending vat's first, with the kind and change in the table above, and its own number. A measurement that's refused or thrown away makes none, and nor does any other call but a declaration or a balance brought forward.
- **Suspected.** A book shows the first of its vat's valves to stray since the vat was last measured. The next measurement's entry names it and clears it, and no other entry does either.
- **Declared.** A declaration is accepted just when it isn't 0, and keeps a known balance from 0 to `max_liters`. A balance in that range is brought forward just when the book has none. Both need a vat that nothing holds. Each makes one entry, and changes nothing but that vat's book.
- **Stocktakes.** A stocktake holds its vat alone, and shares it with nothing. It counts only if every valve of that vat was confirmed shut when it was ordered, and none was ordered open or reported anything but shut before the answer. Once it has begun, only a cancel or a stray of one of those valves stops it. It opens no valve, has no other job and gives no record.
- **Acted on.** Good layouts, requests, cancels and reports are accepted and take effect. Bad ones are refused, and change nothing. When `next_order` has no order, each transfer with a route is waiting for a job to end, or for a valve on or beside its route to obey an order. When only its closing measurement is left, that's a valve of the route or of one of its vats. It's never an order from before the valve strayed, or from before a cancel beside it.
- The library has no overflow, bad index or other panic.

### Where the proofs stop
- They're about what the plant program reports, so they can't catch a switch that lies or an order that's ignored. Orders have no numbers, and a report doesn't say which one it answers, so a late answer to an earlier order counts for the latest one if it agrees.
- No rule says that a transfer ends, even after a cancel. Once measured, it keeps its route and both vats until any drain or rinse is done and each valve of that route and of both vats is confirmed shut, even one that's out of service.
- **First fault** and **Suspected** name only valves that stray. If the sending vat's valve won't shut after the pump has stopped, more may run out, and the record still says `pumped`.
- A record covers only its own two vats, between its two measurements. A leak from another vat, or at another time, is in no record, and gets into that vat's book only when it's next measured. A declaration or a balance brought forward is taken on trust until then.
- **Rinsed** doesn't cover the drain after a fault, which sends what's already in the pipes on to the receiving vat.
- Most claims are made on each call, so a new call that changes a plant needs its own.
- They're about the Stet source, and for calls that return. The code that copies values to and from C isn't proved.

## What's only tested
- That the route search ends, and that its route is the shortest of the free ones that the request may take. It's compared with a search of every path.
- That `next_order` runs out of orders, and that every transfer does end, if the plant obeys its orders, its valves are in service and requests stop coming. Until then, later requests may keep taking the pipes that one needs.
- That a route which was shut for a leaking branch is all confirmed shut before it's opened for the drain, and that a route is left open for the drain if no branch is leaking.
- That the route's other valves are open before the sending vat's, that a stray away from the routes is shut before the transfers get their orders, and that the oldest request gets a pipe that two want.
- That a rinse for the next liquid comes before the closing measurement, and that there's none when the pipes are known to suit it.
- Which reason is given for a refused layout, cancel, report, declaration or balance brought forward, and for a stocktake of a place that isn't a vat.
- The C callers. One runs 5,000 queued requests on 500 vats, in about a second, and fetches 200,001 entries in far less.

Besides examples, a model of the plumbing runs overlapping transfers and stocktakes with slow, stray and jammed valves, valves that are taken out of service, and pumps that trip. It checks where liquid could go, which valves a new route has, whether it's clear, which valves are shut away from the routes, when there's a drain, each record's outcome, and each entry against books that it keeps by hand.

## What's checked at run time
A number that isn't one of an enum's constants is caught at run time, and aborts the process, as does running out of memory. To survive those, compile dist/c/pipework_rt.c too, and read about `pipework_TRY` in pipework_rt.h.
