#!/usr/bin/env python3
# Publishes the example with the built program, over real sockets. Each test begins with the example's
# own files, and with places that have nothing on them.
import json
import os
import pathlib
import subprocess
import sys
import tempfile
import threading

example = pathlib.Path(__file__).resolve().parent.parent / "example"
sys.dont_write_bytecode = True
sys.path.insert(0, str(example))
from services import Services

port = os.environ["PORT"]
services = Services(int(port), review_seconds=0)
menu = pathlib.Path("menu.json")
places = pathlib.Path("places.json")
scratch = os.getcwd()


def start_afresh():
    os.chdir(tempfile.mkdtemp(dir=scratch))
    menu.write_text(menu_with_soup_at("6.50"))
    places.write_text((example / "places.json").read_text().replace("8700", port))
    os.mkdir("tokens")
    for place in ["Dashly", "Forkful", "TownEats", "website"]:
        pathlib.Path("tokens", place).write_text("placeholder\n")
    services.entries.clear()
    services.page = None
    services.review_seconds = 0


def menu_with_soup_at(price):
    return (example / "menu.json").read_text().replace("6.50", price)


def run(arguments, exit_code, **source):
    command = [os.environ["PROGRAM"], *arguments.split()]
    result = subprocess.run(command, capture_output=True, text=True, **source)
    assert result.returncode == exit_code, result
    return result.stdout


# Many editors save by putting a new file in the old one's place.
def save_both_files(added_text):
    for file in [menu, places]:
        pathlib.Path("saved").write_text(file.read_text() + added_text)
        os.replace("saved", file)


def test_publishing_and_repricing():
    services.review_seconds = 1
    assert "Dashly: 0 of 6 live" in run("check", 1)
    report = run("publish", 0)
    assert "Dashly: 6 of 6 live, 6 uploaded" in report, report
    assert "left out: Almond cake: its allergy note can't be shown" in report, report
    assert "Almond cake" not in str(services.entries["Forkful"])
    assert services.page.decode() + "\n" == run("page", 0)
    assert run("publish", 0).endswith("website: the whole menu is live\n")

    menu.write_text(menu_with_soup_at("7.00"))
    assert "WRONG and not taken down: Minestrone" in run("check", 1)
    services.review_seconds = 0
    assert run("publish", 0).count("1 uploaded, 1 taken down") == 3
    run("check", 0)


# Dashly pauses options, Forkful only listings, and TownEats nothing.
def test_selling_out():
    run("publish", 0)
    assert run("out olives Minestrone", 0) == (
        "sold out: Minestrone\nsold out: Pizza (Olives)\nsold out: Lunch for one (Soup)\n"
    )
    assert "Minestrone: it could still sell something sold out" in run("check", 1)
    report = run("publish", 0)
    assert "Dashly: 5 of 5 live, 0 uploaded, 0 taken down" in report, report
    assert "Forkful: 4 of 4 live, 3 uploaded, 3 taken down" in report, report
    assert "TownEats: 7 of 7 live, 0 uploaded, 6 taken down" in report, report
    assert services.page.count(b"Sold out") == 3
    run("check", 0)

    assert run("back --all", 0) == "nothing is sold out\n"
    assert "Dashly: 6 of 6 live, 0 uploaded, 0 taken down" in run("publish", 0)
    assert "paused" not in str(services.entries)


# Dashly is said to understand days. TownEats has only hours.
def test_days():
    run("publish", 0)
    listed = json.loads(places.read_text())
    listed["services"][0]["limits"]["days"] = True
    places.write_text(json.dumps(listed))
    assert run("publish", 0).count(" 0 uploaded, 0 taken down") == 3

    menu.write_text(menu.read_text().replace('"14:30"', '"14:30", "days": ["Fri", "Mon"]'))
    report = run("publish", 0)
    assert "Dashly: 6 of 6 live, 1 uploaded, 1 taken down" in report, report
    assert "left out: Lunch for one: its hours can't be set for just some days" in report, report
    assert "{'from': '11:30', 'until': '14:30', 'days': ['Mon', 'Fri']}" in str(services.entries["Dashly"])
    assert "Lunch for one" not in str(services.entries["TownEats"])
    assert b"Served on Mon, Fri from 11:30 until 14:30." in services.page
    run("check", 0)


# A pipe can only be read once, and hasn't changed for that.
def test_pipes():
    run("publish", 0)
    for flag, file in [("--menu", menu), ("--places", places)]:
        for price, given in [("7.50", "a pipe"), ("8.00", "a file")]:
            menu.write_text(menu_with_soup_at(price))
            with file.open() as opened:
                source = {"input": opened.read()} if given == "a pipe" else {"stdin": opened}
                assert "1 uploaded, 1 taken down" in run(f"publish {flag} /dev/stdin", 0, **source)

    os.mkfifo("piped.json")
    piped = pathlib.Path("piped.json")
    threading.Thread(target=piped.write_text, args=[menu_with_soup_at("6.50")], daemon=True).start()
    services.review_seconds = 1
    assert "1 uploaded, 1 taken down" in run("publish --menu piped.json", 0)


def test_saving_during_a_review():
    run("publish", 0)
    services.review_seconds = 3
    for price, added_text, exit_code in [("8.50", "", 0), ("9.00", " ", 1)]:
        menu.write_text(menu_with_soup_at(price))
        threading.Timer(2, save_both_files, [added_text]).start()
        report = run("publish", exit_code)
        assert ("The menu changed" in report) == ("The places changed" in report) == bool(added_text), report


for test in [test_publishing_and_repricing, test_selling_out, test_days, test_pipes, test_saving_during_a_review]:
    start_afresh()
    test()
