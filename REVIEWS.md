# Reviews

## 2027-01-09, at 1710a56
I called the released C library from programs that aren't committed.

- 3,460 random layouts, of 600 events each, with parallel valves, bypasses, slow and stray valves, cancels, stocktakes and valves out of service. Routes and turns matched a separate search, no pump started in a tainted pipe, the records and books added up, and all work ended.
- By hand: silent and jammed valves on and beside a route, strays during a pump, drain, rinse or measurement, late answers, a restart while pumping, an empty plant, a bad enum and the largest numbers.
- A route of 5,000 pipes took 0.2 s, and 20,000 queued transfers took 7 s. Memory didn't grow over 200,000 transfers whose entries were fetched.

The inputs below use the plant in the ticket "Take a valve out of service", unless they say otherwise. Its short route is places 0, 3, 4, 5, 1, and its long route is 0, 6, 7, 8, 9, 1. Valve 9 joins vat 2 to pipe 3. Transfer 1 asks for 500 liters from vat 0 to vat 1, and opens at 9,000 and 0.

### Bugs
**1. A cancel doesn't free a transfer from a silent side branch, so one valve that's out of service locks up two vats that it doesn't touch.**

Input:
1. Every valve has been reported shut. Valve 9 is taken out of service, and answers no more orders, as if its power were off for the repair. The others obey.
2. Transfer 1 gets the short route and has its opening measurement. Valves 4, 8 and 9 are ordered shut, and it waits for valve 9. No valve has been ordered open.
3. The operator does what README.md advises: takes out pipe 3's other valves, 0 and 1, cancels transfer 1, and asks again as transfer 2. Stocktake 7 of vat 1 is requested too.

The right answer: the closing measurement is ordered, the record says `canceled`, and transfer 2 gets the long route. NOTES.md says that a transfer "waits for a valve that doesn't answer until it's canceled", unless that valve "is needed to drain or to shut the route". There's nothing to drain, and every valve of the route and of both vats is confirmed shut. The ticket says that work which doesn't go through the bad valve shouldn't have to wait for it. The open question in NOTES.md covers the wait in step 2, but not this one: no pump is to start, and valve 9 belongs to neither vat that's to be measured.

What it did: `cancel` returned true, and the only order was to shut valve 9 again. A second cancel did the same. Transfer 1 kept the short route and gave no record, transfer 2 and the stocktake waited, and a declaration for vat 0 was refused with `vat_held`. Only a report that valve 9 was shut freed them.

### For the owner to decide
I saw each of these. They follow the rules as written, but could hurt.

1. **Should a route keep clear of a bad side branch?** With valve 9 out of service and reported unknown, transfer 1 gets the short route and waits, though the long route is free and nowhere near that valve. If the bad valve is a vat's own, such as a silent valve 0, no route helps. This is the open question in NOTES.md.
2. **Should a vat's own valve be shut at once if it opens during a rinse, a drain or a measurement?** Valve 0 is reported open during transfer 1's rinse. The only order is to stop the rinse, and valve 0 isn't ordered shut until the plant has answered that. It's the same during a drain, or while the clerk measures. The vat runs out meanwhile, and in a rinse the spirit goes to waste. A side branch is ordered shut at once.
3. **Should a record name a valve that wouldn't shut?** After the pump stops, valve 0 answers its order to shut with "open", and shuts only later. The closing measurement is 7,000 and 1,997. The record says `pumped`, with 2,000 sent for a request of 500, and neither it nor any entry names the valve, since disobeying isn't straying.
4. **Is a way needed to end a transfer by hand?** Valve 2 shuts during pumping, and sticks. The drain needs it open, so neither a cancel nor taking it out of service frees the vats. What was pumped is in no record or book until the valve is mended.
5. **Should the wait for a valve spread to other vats?** On a plant of four vats, a request from 0 to 1 has no route in service. Then one from 1 to 2, one from 2 to 3 and a stocktake of 3 all wait, since each keeps its turn. The last two share no vat with the first, and README.md speaks only of "both its vats".
6. **Can one liter stand in for a rinse?** Liquid 2 may follow 1, and 3 may follow 2, but 3 may not follow 1. After liquid 1, a transfer of liquid 2 is canceled because valve 0 won't open, so its pump never runs. If its gauges read 1 sent and 1 received, liquid 3 gets no rinse. If they read 0 and 0, it does.
7. **Is it enough that a restart shows only in the books?** After one during pumping, with both balances brought forward, the interrupted transfer has no record, and what's in its pipes is rinsed to waste. The next measurement enters the changes as `checked`, under the next transfer's number.

These are as the owner settled them in an earlier ticket, and can still hurt:
- A mistyped opening measurement of 90,000, in a vat of 30,000, lets the pump start. A mistyped closing one goes into the record and the book.
- If vat 2 leaks into the route during pumping, the mixture is drained into vat 1. The record names the valve, but vat 2 isn't measured.
- On a plant with two linked lines, a request that needs both was still waiting after 1,000 later transfers.
- A late "shut", in answer to an order to open, confirms a later order to shut.
