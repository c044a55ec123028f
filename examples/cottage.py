def start():
    """You stand at the door of a dark cottage."""
    if has_key:
        choice("Unlock the door", kitchen)
    else:
        choice("Lift the mat", start, has_key=True)
    choice("Climb down the well", well)

def kitchen():
    ending("Home at last")

def well():
    say("It's cold down here.")
