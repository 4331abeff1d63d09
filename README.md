# A Crack Crossing Glass

A library for C++ that loads a sheet of glass, and follows the cracks that cross it.
