"""What dye has to look like, in red, green and blue."""

# The numbers of coats that `check_deepening` compares.
COATS = [*range(11), 20]


def check_dark_blue(where, color):
    red, green, blue = color
    assert 60 <= blue <= 110 and blue >= max(red, green) + 30, f"{where}, {color} isn't dark blue"


def check_deepening(where, colors):
    """`colors` has the color after each of COATS, and after some larger number."""
    print(where, colors)
    light = {coats: sum(color) for coats, color in colors.items()}
    for coats in range(1, 11):
        assert light[coats] <= light[coats - 1] - 5, f"{where}, coat {coats} doesn't look deeper"
    assert light[max(colors)] <= light[20] < light[10], f"{where}, later coats don't deepen"
    check_dark_blue(where, colors[max(colors)])
