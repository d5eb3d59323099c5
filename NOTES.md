# Notes

## Open questions
- **Where should spirit go that's already in the pipes when a valve strays?** Rule 6 would keep it out of the receiving vat, since those pipes now need a rinse. But rule 4 wants it measured, and a rinse sends it to waste. So we drain it into the receiving vat. The record names the valve, unless something else had gone wrong first, such as a cancel. So if a third vat leaks in after a cancel, its liquid is drained into the receiving vat, and the record says only `canceled`. Should it name the valve too? And if the sending vat's valve opens by itself before it's ordered to, there's no drain: what it let out is stated as a difference, and later rinsed to waste.
- **Who accounts for a leak from a vat that isn't being measured?** A record covers its own two vats, between its two measurements. Spirit that leaks from a third vat, or before the opening measurement, is in no record, and what stays in the pipes is rinsed to waste. A valve that opens with no transfer beside it isn't even ordered shut. We leave these to the plant program, which reported the valve. The library could instead shut it, and order that vat measured.
- **Should a route avoid a valve that's known to be stuck?** It doesn't. A request gets the shortest free route, and gets it again after a cancel, even if another would work. The plant program has no way to take a valve out of use.
- **Should a waiting request keep its turn at pipes too?** It keeps it only at its vats, so that pipes don't stand idle. One that needs two busy lines can be overtaken for as long as later requests keep coming.
- **Should a measurement above a vat's capacity be refused?** We accept it, since a vat may really be overfull and the transfer needs its record. So a mistyped one goes into the record, or lets the pump start.
- **How does the plant say that a pump, a drain or a rinse has ended?** SPEC.md lists only requests, valve positions and measurements as reports. We added one more report, that a job has ended. The plant program meters the pump, and stops it at the requested amount.
- **Which liquid is "next"?** We take it to be that of a waiting transfer which would get one of the same pipes as soon as they're free. A liquid that's requested later gets its rinse before its own opening measurement.
- **Which liquids need a rinse?** SPEC.md doesn't say, so every change of liquid does, unless the plant program lists that change as harmless.
- **May a pipe carry liquid both to a pump and away from one?** We assume not. Each pipe is on the suction side or the delivery side, so a vat that's both filled and emptied has a valve to each.

## Rules that must always hold
1. A pump starts only after its whole route is confirmed open and every side branch is confirmed shut.
2. Two transfers never share a pipe, a pump or a vat.
3. Each record's amount sent equals the amount received plus the stated difference, in whole liters.
4. No spirit moves off the books: both vats are measured, with all their valves shut, before and after a transfer.
5. If a valve moves when it shouldn't, the work beside it is stopped.
6. No liquid goes through a pipe that needs a rinse first.

## Other rules
- A request gets the free route with the fewest valves. A valve that bypasses the pumps, or joins two vats, is never on a route, and is kept shut as a side branch.
- Waiting requests are served oldest first. One that can't start may be overtaken, but never by a request for either of its vats.
- If the opening measurement shows too little to send or too little room, no valve is opened. The record says which, and has that measurement as its closing one too.
- A surplus is stated as a negative difference.
- The library doesn't know what a vat holds, so it doesn't stop a request from mixing liquids in one.
- A receiving vat is taken to be filled from above, so that opening its valve lets nothing out.
- If a valve leaves its place before the pump has stopped, and after the opening measurement, the pumping is given up. The route is drained if the sending vat's valve had been ordered open, and the transfer ends with a record that names the valve.
- A drain, a rinse or a measurement that's disturbed by a valve is stopped, and done again once the valves are back in place.
- A pipe needs a rinse for any liquid once a valve of it has left its place, or its rinse was broken off. A fault after the opening measurement makes that so for the whole route.
- Only the last liquid to come through a pipe decides whether it needs a rinse. A liquid has come through when its record shows some sent and some received. If it was let in and didn't, any other liquid needs a rinse first.
- A transfer that's canceled before its opening measurement has no record. After it, it's wound up and recorded. Once the pump has stopped, canceling doesn't change the transfer or its record.
- Nothing times out. A transfer waits for a valve that doesn't answer until it's canceled. If that valve is needed to drain or to shut the route, the transfer keeps its route until the valve is mended.
- An order that a valve hasn't obeyed is given again only if the valve strays, or a transfer beside it is canceled. So once a jammed valve is mended, cancel the transfer that's waiting for it, even if it was canceled already.
- A transfer's number can be used again once that transfer is over.
- Nothing is saved. After a restart, transfers that were under way have no record, and the plant program should stop the pumps and say that the pipes aren't clean.
