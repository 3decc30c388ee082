#!/usr/bin/env python3
"""planner.py FARMS MODE: prints a tanker's round from the dairy at (0, 0), one farm on each line."""
import csv
import itertools
import math
import random
import sys

with open(sys.argv[1]) as file:
    farms = {name: (int(x), int(y)) for name, x, y in csv.reader(file)}


def length(route):
    stops = [(0, 0), *(farms[name] for name in route), (0, 0)]
    return sum(math.dist(a, b) for a, b in zip(stops, stops[1:]))


def rough():
    return sorted(farms, key=lambda name: math.atan2(*farms[name]))


def tuned():
    shuffles = (random.sample(list(farms), len(farms)) for _ in range(100_000))
    return min(itertools.chain([rough()], shuffles), key=length)


def exact():
    return min(itertools.permutations(farms), key=length)


best = {"rough": rough, "tuned": tuned, "exact": exact}[sys.argv[2]]()
print("\n".join(best))
print(f"{length(best):.1f} km", file=sys.stderr)
