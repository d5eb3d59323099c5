// Sets valve routes between a distillery's vats, for a plant program in C.

// A panic would end the plant program, perhaps with a pump running.
must not panic

import ./src/layout
import ./src/route
import ./src/record
