#!/usr/bin/env python3
# Publishes the large menu with a sold-out list of 1,901 entries, and then brings it all back.
import json
import pathlib
import sys

sys.dont_write_bytecode = True
from large import dishes, run

entries = [{"name": f"Topping {n}", "dish": dish["name"]} for dish in dishes for n in range(2, 40)]
pathlib.Path("sold_out.json").write_text(json.dumps(entries + [{"name": "Size 3"}]))
assert run("publish --wait 0s").count("  sold out: ") == 3 * 50 * 39

pathlib.Path("sold_out.json").unlink()
assert run("publish --wait 0s").count(" 0 uploaded, 0 taken down") == 2
