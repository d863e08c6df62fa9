#!/usr/bin/env python3
"""Checks that the built page outlasts a crash, and is soon ready with 300 marks and 20 pages."""
import tempfile
import time

from support.chromium import Chromium, built_site
from support.families import album_page, page_key, steps_of, store, stored_family, undressed

SMUGGLE = ["Freeze!", "Dunk it!", "Put it on Gordon", "overcoat", "Put it on Gordon"]


def check_crash(address, profile):
    with Chromium(profile) as browser:
        browser.open(address)
        browser.click(*SMUGGLE, "Take the portrait", "Everybody undress!")
        time.sleep(5)
    with Chromium(profile) as browser:
        browser.open(address)
        browser.wait_for(".markings")
        assert browser.texts("[data-animal=goat] strong") == ["28% indigo"]
        browser.click("Album")
        assert browser.texts("[role=tab]") == ["Page 1"]


def grow(browser):
    """Rewrites what's stored as if the smuggling had gone on for 20 portraits, with seven hugs to each."""
    key, family = stored_family(browser)
    *smuggling, undressing = steps_of(family["diary"])
    hugs = ["wedding_hat", "tuba"] * 3 + ["wedding_hat"]
    sitting = smuggling + [step for hug in hugs for step in [{"collide": hug}] + ["air"] * 7]
    portraits = {number: (sitting + [undressing]) * (number - 1) + sitting for number in range(1, 21)}
    pages = {page_key(key, number): album_page(steps) for number, steps in portraits.items()}
    store(browser, {**pages, key: undressed(family, portraits[20], page=20)})


def check_reload(address, profile):
    with Chromium(profile) as browser:
        browser.open(address)
        browser.click(*SMUGGLE, "Take the portrait", "Everybody undress!", "Album")
        grow(browser)
        browser.count_work()
        browser.open(address)
        seconds = browser.work_done()
        marks = sum(int(line.partition(" × ")[2] or 1) for line in browser.texts("li"))
        browser.click("Album")
        pages = browser.texts("[role=tab]")
        print(f"A reload with {marks} marks and {len(pages)} pages took {seconds:.1f} s")
        assert marks >= 300 and pages == [f"Page {number}" for number in range(20, 0, -1)]
        assert 0 < seconds < 5


def main():
    with built_site() as address:
        for check in [check_crash, check_reload]:
            with tempfile.TemporaryDirectory(ignore_cleanup_errors=True) as profile:
                check(address, profile)


main()
