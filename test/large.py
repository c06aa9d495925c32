# Sets up a menu far larger than a family restaurant's, whose dishes each have trillions of orders.
import json
import os
import pathlib
import subprocess
import sys
import time

sys.path.insert(0, str(pathlib.Path(__file__).resolve().parent.parent / "example"))
from services import Services

dish_count = 50
port = int(os.environ["PORT"])
Services(port, review_seconds=0)


def choice(name, count, least, most):
    options = [{"name": f"{name} {n}", "price": n % 7 / 4} for n in range(count)]
    for option in options[4::5]:
        option["allergy_note"] = f"{option['name']} contains nuts."
    return {"name": name, "min": least, "max": most, "options": options}


dishes = [
    {
        "name": f"Dish {n}",
        "description": "Very good. " * 800,  # So the flat service's listings come to about 20 MB.
        "price": 9.99,
        "choices": [choice("Size", 4, 1, 1), choice("Crust", 3, 1, 1), choice("Topping", 40, 0, 40)],
        "forbidden": [["Size 0", "Crust 2"], ["Topping 1", "Topping 2"]],
    }
    for n in range(dish_count)
]
rich = {"priced_options": True, "multiple_picks": True, "option_allergy_notes": True, "pauses": "options"}
limits = {
    "rich": rich,
    "flat": {"max_choices": 0, "pauses": "listings"},
    "terse": {"max_choices": 0, "max_name_length": 50, "max_listings": 750},
}
places = [
    {
        "name": name,
        "url": f"http://127.0.0.1:{port}/{name}",
        "markup": {"percent": 15, "rounding": "each_price"},
        "limits": {"max_allergy_note_length": 100, **features},
    }
    for name, features in limits.items()
]
pathlib.Path("menu.json").write_text(json.dumps({"restaurant": "Everything", "dishes": dishes}))
pathlib.Path("places.json").write_text(json.dumps({"services": places}))
os.mkdir("tokens")
for name in limits:
    pathlib.Path("tokens", name).write_text("placeholder\n")


def run(command):
    started = time.time()
    result = subprocess.run([os.environ["PROGRAM"], *command.split()], capture_output=True, text=True)
    headings = [line for line in result.stdout.splitlines() if line[:1].isalpha()]
    print(f"{command}: {time.time() - started:.1f} s", headings)
    assert result.returncode == 0, (headings, result.stderr)
    assert result.stdout.count(" Dish 0 (") >= 3 * 4
    return result.stdout
