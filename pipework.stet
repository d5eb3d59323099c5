// Sets valve routes between a distillery's vats, for a plant program in C.

import ./src/layout
