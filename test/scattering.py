# Draws levels at random for the other scripts. A seed always gives the same level.
import random


class Dice:
    def __init__(self, seed):
        self.rng = random.Random(seed)

    def below(self, n):
        return int(self.rng.random() * n)  # Only `random` is the same in every version of Python.

    # Puts the symbol on this many cells of the top left corner. It may land on an earlier one.
    def scatter(self, rows, symbol, count, width, height):
        for _ in range(count):
            rows[self.below(height)][self.below(width)] = symbol


# The leaf is under the floor, too far from the one hole in it.
def floor_over_a_leaf(width):
    return ["#" * (width - 1) + ".", "@" + "." * (width - 1)]
