# Cold Spots in the Pizza Oven
A library for C that bakes pizzas on a stone floor that remembers where the last ones sat.
