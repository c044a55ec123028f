"""The Lighthouse: a story with one of each kind of fault."""

has_key = False


def start():
    """You wake on a cold beach, below a dark lighthouse."""
    if not has_key:
        choice("Search the wreck", wreck)
    choice("Climb to the door", door)
    choice("Wade into the marsh", marsh)


def wreck():
    say("A brass key glints in the captain's coat, beside a lantern.")
    has_key = True
    has_lantern = True
    goto(start)


def door():
    if has_key:
        choice("Unlock the door", stairs)
    choice("Go back", start)


def stairs():
    choice("Go up", lamp_room)
    choice("Carry the oil up", lamp_room, has_oil=True)
    choice("Go down", cellar)


def cellar():
    if has_lantren:
        choice("Follow the tunnel", smugglers_cave)


def smugglers_cave():
    ending("A smuggler's life")


def lamp_room():
    if has_oil:
        ending("The ships come home")
    choice("Wait for dawn", dawn)
    choice("Step outside", balcony)


def dawn():
    ending("A long night")
    has_oil = False


def marsh():
    """Every reed looks like the last."""
    choice("Press on", marsh)
