# Pipework
A library for a distillery's plant program, which is written in C. It finds and opens valve routes between vats, keeps simultaneous transfers apart, and pauses for the excise clerk's measurements. It touches no hardware and has no clock: the plant program reports what happens, and asks what to do next.

## Build it and run the demo

    stet release pipework.stet --lib c -o dist/c
    cc -O2 -iquote dist/c hosts/c/still_house.c dist/c/libpipework.a -pthread -o dist/still_house
    dist/still_house

[hosts/c/still_house.c](hosts/c/still_house.c) is a small caller to start from. It runs two transfers through a simulated pump, and prints each order, and records such as this:

    RECORD 101: sent 9000 = received 8997 + difference 3

## Calling it
The header, dist/c/pipework.h, describes every type. Each function's name begins with `pipework_Plant_`. Call a plant from one thread at a time, and free it with `pipework_drop_Plant`.

| Call | To |
|-|-|
| `new` | Describe the vats, pipes, pumps and valves, and the changes of liquid that need no rinse |
| `request`, `cancel` | Ask for a transfer, under a number of your own, or call it off |
| `next_order` | Get one order. After any call that reports or asks for something, call it until there are none, and carry out each at once |
| `report_valve` | Say where a valve is: on every change, and in answer to every order for it, even if it didn't have to move |
| `report_measurement` | Give the liters in both vats. The last measurement returns the transfer's record |
| `report_ended` | Say that a pump has stopped, a drain or a rinse is done, or a job was broken off as ordered |
| `is_waiting`, `route` | See whether a transfer has a route yet, and which places it holds |

A route goes from a vat through suction pipes, one pump and delivery pipes to another vat. A transfer waits for a free one, and then the orders are:

1. Shut any valve on or beside the route that isn't known to be shut, and rinse the pipes if this liquid needs it.
2. Take the opening measurement.
3. Shut each side branch, even if it seems to be shut. Once they're confirmed, open the route, with the sending vat's valve last.
4. Pump. The plant program stops the pump at the requested amount.
5. Shut the sending vat's valve, and drain the pipes into the receiving vat.
6. Shut the route, and rinse it if the next liquid needs that.
7. Take the closing measurement. A positive `difference` in the record is a shortfall.

Answer each job once, even if it ends by itself just as it's told to stop. [NOTES.md](NOTES.md) says what happens after a fault, and has the questions that the spec left open.

## What's proved
These hold for every layout and every sequence of calls. They're about what the plant program reports, so they can't catch a switch that lies or an order that's ignored.

- A pump is started only when each valve of its route is confirmed open, and every other valve that touches the route or its vats is confirmed shut. A valve is confirmed when its latest report agrees with its latest order, and came after it.
- A route is an unbroken line of valves from the requested vat, through the pump that's named, to the other requested vat.
- No two transfers hold the same pipe, pump or vat at the same time.
- Each record's amount sent equals the amount received plus the stated difference, in whole liters. The first two are exactly the changes between the record's measurements.
- A pump is started only after an opening measurement, and a measurement is ordered only when every valve of both vats is confirmed shut.
- A job is never left running with a valve on or beside its route reported or ordered out of place. Such a report marks the job to be stopped, and stops come before any other order.
- A refused call changes nothing, and the library has no overflow, bad index or other panic.

## What's only tested
- That good requests and reports are accepted and acted on. The proofs only say what's never done.
- That a route is found whenever one is free, is the shortest, and has just one pump and no third vat. It's compared with a search of every path.
- The order of the steps, all of the rinsing, the order in which requests get their turn, canceling, that a route is kept until its transfer ends, and that every transfer does end. Besides examples, a model of the plumbing runs overlapping transfers with slow and stray valves, and checks where liquid could go and that the books balance.
- The C callers. One runs 5,000 queued requests on 500 vats, in about a second.

A number that isn't one of an enum's constants is caught at run time, and aborts the process, as does running out of memory. To survive those, compile dist/c/pipework_rt.c too, and read about `pipework_TRY` in pipework_rt.h.
