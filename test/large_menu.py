#!/usr/bin/env python3
# Publishes the large menu, and then changes all of its prices.
import pathlib
import sys

sys.dont_write_bytecode = True
from large import run

run("preview")
run("publish --wait 0s")
run("check")
pathlib.Path("menu.json").write_text(pathlib.Path("menu.json").read_text().replace("9.99", "10.49"))
run("publish --wait 0s")
