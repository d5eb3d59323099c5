# Notes

## Open questions
- **How does the plant say that a pump, a drain or a rinse has ended?** SPEC.md lists only requests, valve positions and measurements as reports. We added one more report, that a job has ended. The plant program meters the pump, and stops it at the requested amount.
- **Which liquid is "next"?** We take it to be that of a waiting transfer which would get one of the same pipes as soon as they're free. A liquid that's requested later gets its rinse before its own opening measurement.
- **Which liquids need a rinse?** SPEC.md doesn't say, so every change of liquid does, unless the plant program lists that change as harmless.
- **May a pipe carry liquid both to a pump and away from one?** We assume not. Each pipe is on the suction side or the delivery side, so a vat that's both filled and emptied has a valve to each.

## Rules that must always hold
1. A pump starts only after its whole route is confirmed open and every side branch is confirmed shut.
2. Two transfers never share a pipe, a pump or a vat.
3. Each record's amount sent equals the amount received plus the stated difference, in whole liters.
4. No spirit moves off the books: both vats are measured, with all their valves shut, before and after a transfer.
5. If a valve moves when it shouldn't, the work beside it is stopped.
6. No liquid goes through a pipe that needs a rinse first.
