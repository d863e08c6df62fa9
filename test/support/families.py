"""Families with long diaries, which would take too long to play out."""
import json

PILE = [
    "vest", "long johns", "bloomers", "socks", "T-shirt", "jumper", "frock", "dungarees", "trousers",
    "tutu", "poncho", "overcoat", "cardigan", "bathrobe", "lace blouse", "lace skirt", "lace cap",
    "top hat", "bobble hat", "sun hat", "nightcap", "mittens", "scarf", "bow tie", "bracelets",
]


def stored_family(browser):
    """Gives its key too."""
    stored = browser.value_of("({...localStorage})")
    key = next(key for key in stored if key.endswith("/family"))
    return key, json.loads(stored[key])


def steps_of(diary):
    return [diary["kinds"][kind] for kind in diary["order"]]


def diary_of(steps):
    kinds = list({json.dumps(step): step for step in steps}.values())
    return {"kinds": kinds, "order": [kinds.index(step) for step in steps]}


def pile_on_gordon(browser):
    """Freezes them, and puts everything but the boa on Gordon, tied all over and wet."""
    browser.click("Freeze!")
    for garment in PILE:
        browser.click(garment, "All over", "Dunk it!", "Put it on Gordon")
    return stored_family(browser)


def watched(pile):
    """The pile's steps, and then about as many of Gordon's antics as there are in ten minutes."""
    antics = ["wedding_hat", "tuba", "wedding_hat", "taller", "wedding_hat"] * 6
    return pile + [step for antic in antics for step in [{"collide": antic}] + ["air"] * 11]
