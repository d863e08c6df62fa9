#!/usr/bin/env python3
"""Checks that a long diary is soon back on each screen of the built page, which says that it's coming."""
import tempfile
import time

from support.chromium import Chromium, built_site
from support.families import (
    album_page, diary_of, dressed_at_random, page_key, pile_on_gordon, steps_of, store, undressed, watched,
)


def wait_for(browser, selector, since=0):
    """Gives the seconds of work before the page said anything, and before it drew a match."""
    silence = None
    while not browser.texts(selector):
        if silence is None and "on its way" in "".join(browser.texts("[role=status]")):
            silence = browser.work_done() - since
        time.sleep(0.02)
    browser.wait_for(selector)
    whole = browser.work_done() - since
    return whole if silence is None else silence, whole


def load(browser, address, stored):
    browser.call("Page.navigate", url=f"{address}licenses.txt")
    browser.wait_for("pre")
    browser.call("Storage.clearDataForOrigin", origin=address.rstrip("/"), storageTypes="all")
    store(browser, stored)
    browser.call("Page.navigate", url=address)
    return wait_for(browser, "#stage")


def check(browser, address, name, times, most_visits):
    """Machines differ, and from moment to moment, so a wait is measured in first visits made just after it."""
    first_visit = max(load(browser, address, {})[1] for _ in range(2))
    silence, whole = times
    print(f"{name}: {whole:.1f} s, or {whole / first_visit:.0f} first visits, and silent for {silence:.1f} s")
    assert whole < most_visits * first_visit, f"{name} takes too long"
    assert silence < max(1, 2 * first_visit), f"{name} doesn't say that it's on its way"


def open_album(browser):
    since = browser.work_done()
    browser.click("Album")
    return since


def check_screens(browser, address, name, key, family, most_visits):
    """Comes back to the family while it's dressing, and undressed, and as a page of the album."""
    check(browser, address, name, load(browser, address, {key: family}), most_visits)
    steps = steps_of(family["diary"])
    times = load(browser, address, {key: undressed(family, steps, page=1)})
    check(browser, address, f"{name}, undressed", times, most_visits)

    album = {page_key(key, 1): album_page(steps)}
    load(browser, address, album)
    times = wait_for(browser, "#album-markings", open_album(browser))
    check(browser, address, f"{name}, in the album", times, most_visits)

    load(browser, address, album)
    open_album(browser)
    browser.click("Throw it out")
    browser.click("Yes, throw it out")
    assert not browser.texts("#album-portrait"), f"{name} can't be thrown out until it's shown"
    assert "no pages yet" in browser.texts(".album")[0]


def main():
    with built_site() as address, tempfile.TemporaryDirectory(ignore_cleanup_errors=True) as profile:
        with Chromium(profile) as browser:
            browser.count_work()
            load(browser, address, {})
            key, family = pile_on_gordon(browser)
            pile = steps_of(family["diary"])
            kinds = [("The pile", watched(pile), 20), ("Two hours", dressed_at_random(pile, 240, 1), 12)]
            for name, steps, most_visits in kinds:
                family["diary"] = diary_of(steps)
                check_screens(browser, address, name, key, family, most_visits)


main()
