# Reviews

## 2027-01-09, at 1710a56
I called the released C library from programs that aren't committed.

- 3,460 random layouts, of 600 events each, with parallel valves, bypasses, slow and stray valves, cancels, stocktakes and valves out of service. Routes and turns matched a separate search, no pump started in a tainted pipe, the records and books added up, and all work ended.
- By hand: silent and jammed valves on and beside a route, strays during a pump, drain, rinse or measurement, late answers, a restart while pumping, an empty plant, a bad enum and the largest numbers.
- A route of 5,000 pipes took 0.2 s, and 20,000 queued transfers took 7 s. Memory didn't grow over 200,000 transfers whose entries were fetched.

The inputs below use the plant in the ticket "Take a valve out of service", unless they say otherwise. Its short route is places 0, 3, 4, 5, 1, and its long route is 0, 6, 7, 8, 9, 1. Valve 9 joins vat 2 to pipe 3. Transfer 1 asks for 500 liters from vat 0 to vat 1, and opens at 9,000 and 0.

### Bugs
**1. A cancel doesn't free a transfer from a silent side branch, so one valve that's out of service locks up two vats that it doesn't touch.**

Input:
1. Every valve has been reported shut. Valve 9 is taken out of service, and answers no more orders, as if its power were off for the repair. The others obey.
2. Transfer 1 gets the short route and has its opening measurement. Valves 4, 8 and 9 are ordered shut, and it waits for valve 9. No valve has been ordered open.
3. The operator does what README.md advises: takes out pipe 3's other valves, 0 and 1, cancels transfer 1, and asks again as transfer 2. Stocktake 7 of vat 1 is requested too.

The right answer: the closing measurement is ordered, the record says `canceled`, and transfer 2 gets the long route. NOTES.md says that a transfer "waits for a valve that doesn't answer until it's canceled", unless that valve "is needed to drain or to shut the route". There's nothing to drain, and every valve of the route and of both vats is confirmed shut. The ticket says that work which doesn't go through the bad valve shouldn't have to wait for it. The open question in NOTES.md covers the wait in step 2, but not this one: no pump is to start, and valve 9 belongs to neither vat that's to be measured.

What it did: `cancel` returned true, and the only order was to shut valve 9 again. A second cancel did the same. Transfer 1 kept the short route and gave no record, transfer 2 and the stocktake waited, and a declaration for vat 0 was refused with `vat_held`. Only a report that valve 9 was shut freed them.

### For the owner to decide
I saw each of these. They follow the rules as written, but could hurt.

1. **Should a route keep clear of a bad side branch?** With valve 9 out of service and reported unknown, transfer 1 gets the short route and waits, though the long route is free and nowhere near that valve. If the bad valve is a vat's own, such as a silent valve 0, no route helps. This is the open question in NOTES.md.
2. **Should a vat's own valve be shut at once if it opens during a rinse, a drain or a measurement?** Valve 0 is reported open during transfer 1's rinse. The only order is to stop the rinse, and valve 0 isn't ordered shut until the plant has answered that. It's the same during a drain, or while the clerk measures. The vat runs out meanwhile, and in a rinse the spirit goes to waste. A side branch is ordered shut at once.
3. **Should a record name a valve that wouldn't shut?** After the pump stops, valve 0 answers its order to shut with "open", and shuts only later. The closing measurement is 7,000 and 1,997. The record says `pumped`, with 2,000 sent for a request of 500, and neither it nor any entry names the valve, since disobeying isn't straying.
4. **Is a way needed to end a transfer by hand?** Valve 2 shuts during pumping, and sticks. The drain needs it open, so neither a cancel nor taking it out of service frees the vats. What was pumped is in no record or book until the valve is mended.
5. **Should the wait for a valve spread to other vats?** On a plant of four vats, a request from 0 to 1 has no route in service. Then one from 1 to 2, one from 2 to 3 and a stocktake of 3 all wait, since each keeps its turn. The last two share no vat with the first, and README.md speaks only of "both its vats".
6. **Can one liter stand in for a rinse?** Liquid 2 may follow 1, and 3 may follow 2, but 3 may not follow 1. After liquid 1, a transfer of liquid 2 is canceled because valve 0 won't open, so its pump never runs. If its gauges read 1 sent and 1 received, liquid 3 gets no rinse. If they read 0 and 0, it does.
7. **Is it enough that a restart shows only in the books?** After one during pumping, with both balances brought forward, the interrupted transfer has no record, and what's in its pipes is rinsed to waste. The next measurement enters the changes as `checked`, under the next transfer's number.

These are as the owner settled them in an earlier ticket, and can still hurt:
- A mistyped opening measurement of 90,000, in a vat of 30,000, lets the pump start. A mistyped closing one goes into the record and the book.
- If vat 2 leaks into the route during pumping, the mixture is drained into vat 1. The record names the valve, but vat 2 isn't measured.
- On a plant with two linked lines, a request that needs both was still waiting after 1,000 later transfers.
- A late "shut", in answer to an order to open, confirms a later order to shut.

## 2027-01-09, a second review, at c1c9b05
I found no new bug. Bug 1 above is still there. I called the released C library from programs that aren't committed, and looked where the first review didn't.

- 6,000 random plants, whose valves report unknown as they travel, whose plant program may repeat its reports, and whose liquids flow through whatever isn't shut. Each job started with the right number of valves open, no liquid that had flowed in tainted a pump's route (but see question 3), and all work ended. With no fault or cancel, every record said `pumped` and no valve was suspected.
- A twin of each plant, with its valves' ends swapped, its harmless changes listed twice and refused calls mixed in, gave the same answers.
- The boundary with C: arrays overwritten after `new`, a plant that's moved and handed from thread to thread, four plants at once, and 402 memory limits under `pipework_TRY`. The answers didn't depend on the thread, and each limit gave a normal end or "out of memory". Valgrind found no bad access, and no leak but the plant that's lost in question 7.
- Every valve going unknown at once during transfers, as when the air fails. Fetching the orders took 0.1 s for 1,600 valves, 1.3 s for 4,000 and 22 s for 10,000. With a stocktake at every vat, it took 0.5 s, 8 s and 88 s. I took the larger two to be beyond any real distillery.

### For the owner to decide
I saw each of these, and none breaks a rule as written. They use the first review's plant and transfer 1, unless they say otherwise.

1. **Should the route be shut while a leaking branch can't be?** During pumping, valve 9 opens and jams. The pump is stopped and valve 0 is shut, but valves 1, 2 and 3 stay open for a drain that can't start. A cancel, with valve 9 out of service, only orders valve 9 shut again. So vat 2 has an open way through the stopped pump into vat 1 until the valve is mended. If valve 9 opens while the route is being proved, those three valves are shut at once.
2. **Should starting one transfer be able to strand another that's already pumping?** Two lines, each with its own two vats, share only a valve between their suction pipes. Transfer 1 is pumping, with that valve confirmed shut. The valve is then taken out of service, and answers no more orders. Left alone, transfer 1 drains and gives its record. But if transfer 2 has its opening measurement on the other line, the valve is ordered shut again, and transfer 1 gets no drain and no record until it answers. Canceling both doesn't help. If that order comes while transfer 1's valve 0 is opening, it waits with its whole route open and no pump. This goes with the open question in NOTES.md.
3. **Is a clean pipe still clean once it has been opened to a used one?** Suction pipe A last carried liquid 1 and was drained, and suction pipe B is clean. A transfer of liquid 1 through B and A has the valve between them opened, and is canceled before its sending vat's valve is ordered open. Liquid 2, which may not follow 1, then goes through B with no rinse. That's safe only if nothing creeps out of a drained pipe. Had the same valve strayed, both pipes would need a rinse.
4. **Should README.md say to fetch orders after a cancel?** It says to call `next_order` after a call that "reports, asks for or puts back something", and the header says that there's none "until there's another report". A cancel during pumping just returns true, and the order to stop comes only from `next_order`. A plant program that follows those words leaves the pump running.
5. **Should a book suspect a valve that was only slow?** Valve 3 has been ordered open and hasn't begun to move when valve 9 strays, so it's ordered shut. It carries out both orders in turn. The record rightly names valve 9, but vat 1's `received` entry names valve 3. README.md warns of this only after a cancel.
6. **Should a tie between routes go to the one that needs no rinse?** Two equal lines join the same two vats, and four transfers of two liquids alternate, one at a time. All four get the first line, with three rinses, while the second stays clean and idle.
7. **Should README.md say that `pipework_TRY` saves the process but not the plant?** It offers that as the way to survive a bad enum. After a report of position 3, the plant's heap was freed, with an entry that hadn't been fetched, and the next call gave `pipework_HEAP_LOST`. Only pipework_rt.h says so.
