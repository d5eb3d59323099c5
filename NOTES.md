# Notes

## Rules that must always hold
1. No pump, drain or rinse starts until every side branch is confirmed shut, even one that's out of service. A pump also needs its whole route confirmed open.
2. No two transfers or stocktakes ever share a pipe, a pump or a vat.
3. Each record's amount sent equals the amount received plus the stated difference, in whole liters.
4. No spirit moves off the books: both vats are measured before and after a transfer. No vat is measured, for a transfer or a stocktake, until all its own valves are confirmed shut, and the answer counts only if none was ordered open or reported anything but shut meanwhile.
5. A vat's entries always add up to its balance, and each is fetched exactly once. After a measurement that counts, that balance is what was measured.
6. If a valve strays, the work beside it is stopped, and a valve that a job needs shut is ordered shut without waiting for that. When there's no order to give, no valve away from the held routes is reported open or unknown without having been ordered shut since it strayed.
7. A record names a valve exactly when one strayed on or beside its route after its opening measurement.
8. No liquid goes through a pipe that needs a rinse first, except that after a fault, what's in the pipes is drained into the receiving vat and measured.
9. If the sending vat's valve is ordered open, or its straying is what breaks off the proving, a drain runs to its end before the closing measurement.
10. No route is given through a valve that's out of service, and a request that has a clear route is never given any other. A route is clear if no such valve touches its pipes or its pump.

## Other rules
- A request that has a clear route gets the free clear one with the fewest valves, and waits in its turn if none is free, even if the bad valve answers. Any other gets the free route with the fewest valves, among those through no valve that's out of service. A valve that bypasses the pumps, or joins two vats, is never on a route, and is kept shut as a side branch.
- Each pipe is on the suction side or the delivery side, so a vat that's both filled and emptied has a valve to each.
- Waiting requests are served oldest first. One that can't start may be overtaken, but never by a request for either of its vats.
- A request whose every route goes through a valve that's out of service is accepted, and keeps its turn at both vats, even against a stocktake. When a valve is taken out or put back, requests that can now start get their routes at once.
- A transfer that already has its route keeps it when one of its valves is taken out of service, and still orders that valve.
- Taking a valve out or putting it back isn't a stray, changes no book, and doesn't repeat an order that the valve hasn't obeyed. A valve that strays while it's out is treated like any other.
- If the opening measurement shows too little to send or too little room, no valve is opened. The record says which, and has that measurement as its closing one too.
- A surplus is stated as a negative difference.
- The library doesn't know what a vat holds, so it doesn't stop a request from mixing liquids in one.
- A receiving vat is taken to be filled from above, so that opening its valve lets nothing out.
- If a valve leaves its place before the pump has stopped, and after the opening measurement, the pumping is given up. The route is drained if the sending vat's valve had been ordered open, and the transfer ends with a record that names the valve.
- If the sending vat's valve strays while the route is being proved, it's shut, the rest of the route is confirmed open and the branches shut, and the drain comes before any rinse. The pump never starts. If a cancel or another stray had already broken the proving off, there's no drain.
- A second outlet of the sending vat is a side branch. If it strays while the route is being proved, the record names it and states the loss, but there's no drain.
- A drain, a rinse or a measurement that's disturbed by a valve is stopped, and done again once the valves that it needs are back in place. While any job is stopping, a valve that it needs open gets no order.
- While a drain is due, the transfer has no job, and a side branch was last reported open or unknown, the whole route is ordered shut. Once it and the branches are all confirmed shut, the way to the receiving vat is opened again for the drain. If the branch shuts before that way has been ordered shut, the way stays open. So it does for a branch that's only silent.
- Every change of liquid needs a rinse, unless the plant program lists that change as harmless.
- The next liquid is that of a waiting transfer which would get one of the same pipes as soon as they're free, by the same choice of route, with the valves that are in service when the drain ends. A liquid that's requested later, or that gets those pipes because a valve is taken out or put back later, gets its rinse before its own opening measurement.
- A pipe needs a rinse for any liquid once a valve of it has left its place, or its rinse was broken off. A fault after the opening measurement makes that so for the whole route.
- Only the last liquid to come through a pipe decides whether it needs a rinse. A liquid has come through when its record shows some sent and some received. If it was let in and didn't, any other liquid needs a rinse first.
- A transfer that's canceled before its opening measurement has no record. After it, it's wound up and recorded. Once the pump has stopped, canceling doesn't change the transfer or its record.
- A record names the first valve that strayed, even if a cancel came earlier, so `canceled` means that none did.
- Nothing times out. A transfer waits for a valve that doesn't answer until it's canceled. If that valve is on the route, belongs to either vat, or is beside a drain or a rinse that's due, a measured transfer keeps its route until the valve is mended.
- A side branch that touches neither vat is ordered shut before the closing measurement, which doesn't wait for its answer. If it strays, it still stops that measurement, and can be named in the record.
- A valve that's on or beside no held route is ordered shut if it was last reported open or unknown, even if that was its first report, or a transfer left it so with no order standing. That order comes after any stop, and before the transfers' other orders. A transfer that later gets a route beside it doesn't wait on that order, or on one from a transfer that has ended, and gives its own unless the valve has shut. But a transfer that ends leaves its order to any other transfer or stocktake that's beside the valve, and it stands until that one ends too.
- Otherwise, an order that a valve hasn't obeyed is given again only if the valve strays, or a transfer beside it is canceled. So once a jammed valve is mended, cancel the transfer that's waiting for it, even if it was canceled already.
- Transfers and stocktakes share one series of numbers. A number can be used again once its transfer or stocktake is over.
- The book never stops a transfer, whatever its balance or its suspect valve.
- A measurement that counts is entered even for a change of 0. A transfer that ends for too little or no room enters only its opening measurement.
- A valve that joins two vats is suspect in both books when it strays.
- A declaration or a balance brought forward may exceed the vat's capacity. A transfer or stocktake that's only waiting for the vat doesn't hold it, so neither is refused for that.
- Transfers may use the pipes beside a stocktake. Each valve of its vat is a side branch, so one that strays is ordered shut while the measurement is still stopping. A stocktake that has begun goes on if a transfer orders one of them shut again, and needn't wait for the answer.
- Nothing is saved. After a restart, transfers that were under way have no record, and entries that weren't fetched are gone. The plant program should stop the pumps, say that the pipes aren't clean, take any bad valve out of service again, and bring each balance forward before it requests anything.
