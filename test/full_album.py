#!/usr/bin/env python3
"""Checks that the built page outlasts a crash, and is soon ready with 300 marks and 20 pages."""
import json
import tempfile
import time

from support.chromium import Chromium, built_site

SMUGGLE = ["Freeze!", "Dunk it!", "Put it on Gordon", "overcoat", "Put it on Gordon"]


def check_crash(address, profile):
    with Chromium(profile) as browser:
        browser.open(address)
        browser.click(*SMUGGLE, "Take the portrait", "Everybody undress!")
        time.sleep(5)
    with Chromium(profile) as browser:
        browser.open(address)
        browser.wait_for(".markings")
        assert browser.texts("[data-animal=goat] strong") == ["28% indigo"]
        browser.click("Album")
        assert browser.texts("[role=tab]") == ["Page 1"]


def grow(browser):
    """Rewrites what's stored as if the smuggling had gone on for 20 portraits, with seven hugs to each."""
    stored = browser.value_of("({...localStorage})")
    family_key = next(key for key in stored if key.endswith("/family"))
    page_key = family_key.replace("/family", "/page/")
    family, page = json.loads(stored[family_key]), json.loads(stored[f"{page_key}1"])

    # So far the kinds are a dunk, two garments going on, and the undressing.
    kinds = family["diary"]["kinds"] + ["air", {"collide": "wedding_hat"}, {"collide": "tuba"}]
    sitting = [0, 1, 2] + [step for hug in range(7) for step in [5 + hug % 2] + [4] * 7]
    order, grown = [], {}
    for number in range(1, 21):
        page["kept"]["sitting"] = {"diary": {"kinds": kinds, "order": order + sitting}}
        grown[f"{page_key}{number}"] = json.dumps(page)
        order += sitting + [3]
    family["diary"] = {"kinds": kinds, "order": order}
    family["phase"] = {"undressed": [20, page["kept"]["sitting"]]}
    grown[family_key] = json.dumps(family)
    browser.value_of(f"Object.assign(localStorage, {json.dumps(grown)}), null")


def check_reload(address, profile):
    with Chromium(profile) as browser:
        browser.open(address)
        browser.click(*SMUGGLE, "Take the portrait", "Everybody undress!", "Album")
        grow(browser)

        # This counts the page's own work, so other tests that run meanwhile don't add to it.
        browser.call("Performance.enable", timeDomain="threadTicks")
        browser.open(address)
        metrics = browser.call("Performance.getMetrics")["metrics"]
        seconds = next(metric["value"] for metric in metrics if metric["name"] == "TaskDuration")
        marks = sum(int(line.partition(" × ")[2] or 1) for line in browser.texts("li"))
        browser.click("Album")
        pages = browser.texts("[role=tab]")
        print(f"A reload with {marks} marks and {len(pages)} pages took {seconds:.1f} s")
        assert marks >= 300 and pages == [f"Page {number}" for number in range(20, 0, -1)]
        assert 0 < seconds < 5


def main():
    with built_site() as address:
        for check in [check_crash, check_reload]:
            with tempfile.TemporaryDirectory(ignore_cleanup_errors=True) as profile:
                check(address, profile)


main()
