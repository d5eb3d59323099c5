# Pipework
A library for a distillery's plant program, which is written in C. It finds and opens valve routes between vats, keeps simultaneous transfers apart, and pauses for the excise clerk's measurements.
