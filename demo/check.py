#!/usr/bin/env python3
"""check.py FARMS: succeeds if the round on standard input visits every farm exactly once."""
import csv
import sys

with open(sys.argv[1]) as file:
    farms = [row[0] for row in csv.reader(file)]

if sorted(sys.stdin.read().splitlines()) != sorted(farms):
    sys.exit("the round doesn't visit every farm exactly once")
