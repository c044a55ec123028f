"""The words of a report, and a parser for it."""
from collections import namedtuple

IMPOSSIBLE = ["Unreachable scenes", "Choices that can never be offered", "Endings that can never be reached"]
UNDECIDED = ["Undecided scenes", "Undecided choices", "Undecided endings"]
MOST, MISSING, MISSPELLED = "Most combinations", "Missing scenes", "Flags that look misspelled"
LOOPS, NEVER_MADE = "Endless loops", "Flag changes that can never be made"
FATES = {"Endings found": "the end", "Dead ends": "no way on", LOOPS: "goes round forever from here"}
HEADINGS = [MOST, *FATES, *IMPOSSIBLE, *UNDECIDED, MISSING, NEVER_MADE, MISSPELLED]
WARNING = "\n  The limit was reached, so a reader may be trapped earlier than shown."

# `extent` is the first line and `summary` the last. `warned` has the heading of each section that ends with WARNING.
Report = namedtuple("Report", "extent sections warned summary")


def quoted(text):
    return '"' + "".join(char if char.isprintable() else "\ufffd" for char in text) + '"'


def counted(count, noun):
    return f"{count:,} {noun}{'' if count == 1 else 's'}"


def parse_sections(blocks):
    """Returns the route's lines for each entry, under each heading."""
    sections = {}
    for block in blocks:
        heading, *rows = block.split("\n")
        assert heading.endswith(":") and heading[:-1] not in sections
        entries = sections[heading[:-1]] = {}
        for row in rows:
            if row.startswith("    "):
                route.append(row[4:])
            else:
                assert row.startswith("  ") and row[2:] not in entries
                route = entries[row[2:]] = []
    return sections


def parse_report(text):
    extent, *blocks, summary = text.split("\n\n")
    warned = [block.split(":")[0] for block in blocks if block.endswith(WARNING)]
    return Report(extent, parse_sections(block.removesuffix(WARNING) for block in blocks), warned, summary)
