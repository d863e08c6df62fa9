#!/usr/bin/env python3
"""Checks that a family with a long diary is soon back in the built page, which says that it's coming."""
import json
import tempfile
import time

from support.chromium import Chromium, built_site
from support.families import diary_of, pile_on_gordon, steps_of, watched


def work_done(browser):
    """This counts the page's own work, so other tests that run meanwhile don't add to it."""
    metrics = browser.call("Performance.getMetrics")["metrics"]
    return next(metric["value"] for metric in metrics if metric["name"] == "TaskDuration")


def wait_for(browser, selector, since=0):
    """Gives the seconds of work before the page said anything, and before it drew a match."""
    silence = None
    while not browser.texts(selector):
        if silence is None and "on its way" in "".join(browser.texts("[role=status]")):
            silence = work_done(browser) - since
        time.sleep(0.02)
    browser.wait_for(selector)
    whole = work_done(browser) - since
    return whole if silence is None else silence, whole


def load(browser, address, stored):
    browser.call("Page.navigate", url=f"{address}licenses.txt")
    browser.wait_for("pre")
    browser.value_of(f"localStorage.clear(), Object.assign(localStorage, {json.dumps(stored)}), null")
    browser.call("Page.navigate", url=address)
    return wait_for(browser, "#stage")


def check(name, times, first_visit, most_visits):
    """Machines differ, so a wait is measured in first visits, which have nothing to bring back."""
    silence, whole = times
    print(f"{name}: {whole:.1f} s, or {whole / first_visit:.0f} first visits, and silent for {silence:.1f} s")
    assert whole < most_visits * first_visit, f"{name} takes too long"
    assert silence < max(1, 2 * first_visit), f"{name} doesn't say that it's on its way"


def main():
    with built_site() as address, tempfile.TemporaryDirectory(ignore_cleanup_errors=True) as profile:
        with Chromium(profile) as browser:
            browser.call("Performance.enable", timeDomain="threadTicks")
            _, first_visit = load(browser, address, {})
            key, family = pile_on_gordon(browser)
            family["diary"] = diary_of(watched(steps_of(family["diary"])))
            check("The pile", load(browser, address, {key: json.dumps(family)}), first_visit, 20)


main()
