"""Families with long diaries, which would take too long to play out."""
import json
import random

PILE = [
    "vest", "long johns", "bloomers", "socks", "T-shirt", "jumper", "frock", "dungarees", "trousers",
    "tutu", "poncho", "overcoat", "cardigan", "bathrobe", "lace blouse", "lace skirt", "lace cap",
    "top hat", "bobble hat", "sun hat", "nightcap", "mittens", "scarf", "bow tie", "bracelets",
]
ANIMALS = ["donkey", "pig", "goat", "sheep", "rabbit"]
GRUDGES = "wedding_hat tuba taller teapot postcard armchair trifle ballet speech cheeks birthday".split()


def stored_family(browser):
    """Gives its key too."""
    stored = browser.value_of("({...localStorage})")
    key = next(key for key in stored if key.endswith("/family"))
    return key, json.loads(stored[key])


def store(browser, stored):
    """Puts each value in storage under its key, as the page would."""
    texts = {key: json.dumps(value) for key, value in stored.items()}
    browser.value_of(f"Object.assign(localStorage, {json.dumps(texts)}), null")


def steps_of(diary):
    return [diary["kinds"][kind] for kind in diary["order"]]


def diary_of(steps):
    kinds = list({json.dumps(step): step for step in steps}.values())
    return {"kinds": kinds, "order": [kinds.index(step) for step in steps]}


def page_key(family_key, number):
    return family_key.replace("/family", f"/page/{number}")


def album_page(steps):
    """The page of a portrait that was taken after these steps, with its markings."""
    return {"kept": {"date": "2027-01-08", "sitting": {"diary": diary_of(steps)}, "has_markings": True}}


def undressed(family, steps, page):
    """The family, once it has gone through these steps, sat for that page's portrait and undressed."""
    return {
        **family,
        "diary": diary_of(steps + ["undress"]),
        "phase": {"undressed": [page, {"diary": diary_of(steps)}]},
    }


def pile_on_gordon(browser):
    """Freezes them, and puts everything but the boa on Gordon, tied all over and wet."""
    browser.click("Freeze!")
    for garment in PILE:
        browser.click(garment, "All over", "Dunk it!", "Put it on Gordon")
    return stored_family(browser)


def watched(pile):
    """The pile's steps, and then about as many of Gordon's antics as there are in ten minutes."""
    antics = ["wedding_hat", "tuba", "wedding_hat", "taller", "wedding_hat"] * 6
    return pile + [step for antic in antics for step in [{"collide": antic}] + ["air"] * 11]


def dressed_at_random(pile, changes, seed):
    """Ordinary play with the pile's ties: a wet garment goes on someone, and a few antics follow."""
    pick = random.Random(seed).choice
    dunks, steps = [step for step in pile if "dunk" in step], []
    for change in range(changes):
        dunk = pick(dunks)
        steps += [dunk, "air", {"put_on": [dunk["dunk"][0], pick(ANIMALS)]}]
        for act in [{"collide": pick(GRUDGES)}, pick([{"collide": pick(GRUDGES)}, {"sneeze": pick(ANIMALS)}])]:
            steps += ["air"] * 7 + [act]
        if change % 20 == 9:
            steps += ["undress"] + ["air"] * 12
    return steps
