# Slices of a running simulation

A broker that reassembles a three-dimensional grid, which many workers publish in blocks, and sends each viewer just the slices that it asked for.
