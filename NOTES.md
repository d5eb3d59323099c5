# Notes

## Rules that must always hold
1. No pump, drain or rinse starts until every side branch is confirmed shut, even one that's out of service. A pump also needs its whole route confirmed open.
2. No two transfers or stocktakes ever share a pipe, a pump or a vat.
3. Each record's amount sent equals the amount received plus the stated difference, in whole liters.
4. No spirit moves off the books: both vats are measured before and after a transfer. No vat is measured, for a transfer or a stocktake, until all its own valves are confirmed shut, and the answer counts only if none was ordered open or reported anything but shut meanwhile.
5. A vat's entries always add up to its balance, and each is fetched exactly once. After a measurement that counts, that balance is what was measured.
6. If a valve strays, the work beside it is stopped, and a valve that a job needs shut is ordered shut without waiting for that. When there's no order to give, no valve away from the held routes is reported open or unknown without having been ordered shut since it strayed.
7. A record names a valve exactly when one strayed on or beside its route after its opening measurement.
8. No liquid goes through a pipe that needs a rinse first, except that after a fault, what's in the pipes is drained into the receiving vat and measured.
9. If the sending vat's valve is ordered open, or its straying is what breaks off the proving, a drain runs to its end before the closing measurement.
10. No route is given through a valve that's out of service, and a request that has a clear route is never given any other. A route is clear if no such valve touches its pipes or its pump.

## Other rules

### Routes and turns
- Each pipe is on the suction side or the delivery side, so a vat that's both filled and emptied has a valve to each. A valve that bypasses the pumps, or joins two vats, is never on a route, and is kept shut as a side branch.
- A receiving vat is taken to be filled from above, so that opening its valve lets nothing out. The library doesn't know what a vat holds, so it doesn't stop a request from mixing liquids in one.
- Waiting requests are served oldest first, and each gets the route with the fewest valves of the free ones that it may take. It waits for a clear route even if the bad valve beside a free one answers.
- A request whose every route is out of service is accepted. When a valve is taken out or put back, the requests that can now start get their routes at once.
- A number can be used again once its transfer or stocktake is over.

### Faults and cancels
- If the opening measurement shows too little to send or too little room, no valve is opened. That measurement is the record's closing one too, and is entered only once.
- A stray between the opening measurement and the pump's stop ends the pumping. If the sending vat's valve strays while the route is being proved, it's shut, the rest of the route is opened, and the drain comes before any rinse. If the proving was broken off by a cancel or by any other valve, even a second outlet of that vat, there's no drain.
- A drain, a rinse or a measurement that's disturbed by a valve is stopped, and done again once the valves that it needs are back in place. While any job is stopping, a valve that it needs open gets no order.
- A route that was shut for a leaking branch is opened again for the drain once it and the branches are all confirmed shut. The way to the receiving vat stays open if the branch shuts before that way has been ordered shut, or if the branch is only silent.
- A side branch that touches neither vat is ordered shut before the closing measurement, which doesn't wait for its answer. If it strays, it still stops that measurement.
- A transfer that's canceled before its opening measurement has no record. Once the pump has stopped, a cancel doesn't change the transfer or its record.

### Orders that aren't obeyed
- A valve away from the held routes is ordered shut after any stop, and before the transfers' other orders. A transfer that later gets a route beside it doesn't wait on that order, or on one from a transfer that has ended, and gives its own unless the valve has shut.
- A transfer that ends leaves its order to any other transfer or stocktake that's beside the valve, which waits on it.
- Otherwise, an order is given again only if the valve strays, or if a transfer beside it is canceled. So once a jammed valve is mended, cancel the transfer that's waiting for it, even if it was canceled already.

### Rinses
- Every change of liquid needs a rinse unless it's listed as harmless, and only the last liquid to come through a pipe counts. A liquid has come through when its record shows some sent and some received. If it was let in and didn't, any other liquid needs a rinse first.
- A pipe needs a rinse for any liquid if its rinse was broken off. So does the whole route after a stray since the opening measurement.
- The next liquid is that of a waiting transfer which would get one of the same pipes as soon as they're free, with the valves that are in service when the drain ends. Any liquid that gets those pipes otherwise has its rinse before its own opening measurement.

### Books and stocktakes
- A book never stops a transfer, whatever its balance or its suspect valve.
- A measurement is entered even for a change of 0, and a transfer's sending vat is entered first.
- A valve that joins two vats is suspect in both books when it strays.
- A declaration or a balance brought forward may exceed the vat's capacity. A request that's only waiting for the vat doesn't hold it, so neither is refused for that.
- Each valve of a stocktake's vat is a side branch, and transfers may use the pipes beyond it. Once the stocktake has begun, only a cancel or a stray of one of those valves stops it. It goes on if a transfer orders one of them shut again, and needn't wait for the answer.
- Nothing is saved. After a restart, transfers that were under way have no record, and entries that weren't fetched are gone. The plant program should stop the pumps, say that the pipes aren't clean, take any bad valve out of service again, and bring each balance forward before it requests anything.
