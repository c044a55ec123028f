"""The words of a report, and a parser for its sections."""

IMPOSSIBLE = ["Unreachable scenes", "Choices that can never be offered", "Endings that can never be reached"]
UNDECIDED = ["Undecided scenes", "Undecided choices", "Undecided endings"]
MOST, MISSING, MISSPELLED = "Most combinations", "Missing scenes", "Flags that look misspelled"
NEVER_MADE = "Flag changes that can never be made"
FATES = {"Endings found": "the end", "Dead ends": "no way on", "Endless loops": "goes round forever from here"}
HEADINGS = [MOST, *FATES, *IMPOSSIBLE, *UNDECIDED, MISSING, NEVER_MADE, MISSPELLED]
WARNING = "\n  The limit was reached, so a reader may be trapped earlier than shown."


def quoted(text):
    return '"' + "".join(char if char.isprintable() else "\ufffd" for char in text) + '"'


def counted(count, noun):
    return f"{count:,} {noun}{'' if count == 1 else 's'}"


def parse_sections(blocks):
    """Returns the route's lines for each entry, under each heading."""
    sections = {}
    for block in blocks:
        heading, *rows = block.split("\n")
        assert heading.endswith(":") and heading[:-1] not in sections
        entries = sections[heading[:-1]] = {}
        for row in rows:
            if row.startswith("    "):
                route.append(row[4:])
            else:
                assert row.startswith("  ") and row[2:] not in entries
                route = entries[row[2:]] = []
    return sections
