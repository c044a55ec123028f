"""What README.md and NOTES.md say about missing scenes and misspelled flags, worked out the slow way."""
from functools import cache


def plain(name):
    return name.lower().replace("_", "")


@cache
def typos(a, b):
    if not a or not b:
        return len(a + b)
    counts = [typos(a[1:], b) + 1, typos(a, b[1:]) + 1, typos(a[1:], b[1:]) + (a[0] != b[0])]
    if len(a) > 1 and a[:2] == b[:2][::-1]:
        counts.append(typos(a[2:], b[2:]) + 1)
    return min(counts)


def likeness(name, candidates, max_typos=2):
    """Returns the end of an entry, which names the first of the closest candidates, if any is close."""

    def is_close(other):
        length = max(len(plain(name)), len(plain(other)))
        return typos(plain(name), plain(other)) <= min(max_typos, 0 if length <= 3 else 1 if length <= 7 else 2)

    close = [other for other in candidates if other != name and is_close(other)]
    return f", and looks like {min(close, key=lambda other: typos(plain(name), plain(other)))}" if close else ""


def missing_scenes(story):
    def place(lines):
        return f"line{'s' * (len(lines) > 1)} {', '.join(map(str, sorted(lines)))}"

    return [
        f"{name} ({place(lines)}) is named but never written{likeness(name, story.scenes)}"
        for name, lines in story.named.items()
        if name not in story.scenes
    ]


def suspect_flags(story):
    order = list(story.flags)

    def uses(flag):
        return story.set_on[flag] + story.tested_on[flag]

    def rank(flag):
        return story.flags[flag] is not None, len(uses(flag)), -order.index(flag)

    def digits(flag):
        return [char for char in flag if char.isdigit()]

    def is_never_set_or_tested(flag):
        """Whether the report says so."""
        return not (story.set_on[flag] and story.tested_on[flag] if story.flags[flag] is None else uses(flag))

    entries = []
    for flag, starting_value in story.flags.items():
        if not uses(flag):
            entries.append(f"{flag} (starting value) is set but never tested{likeness(flag, order)}")
        elif starting_value is None:
            place = f"{flag} (line {min(uses(flag))})"
            originals = [other for other in order if rank(other) > rank(flag) and digits(other) == digits(flag)]
            originals = [other for other in originals if not is_never_set_or_tested(other)]
            if not story.tested_on[flag]:
                entries.append(f"{place} is set but never tested{likeness(flag, order)}")
            elif not story.set_on[flag]:
                entries.append(f"{place} is tested but never set{likeness(flag, order)}")
            elif likeness(flag, originals, 1):
                entries.append(f"{place} is both set and tested{likeness(flag, originals, 1)}")
    return entries
