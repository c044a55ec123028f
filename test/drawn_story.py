"""Draws random stories, and keeps a note of what's on each line."""
from collections import defaultdict

START = "start"

# The names in each row are alike, some just enough to count and some not quite.
FLAG_NAMES = [
    ["key", "Key", "kex", "keys"],
    ["lamp", "lmap", "lamps", "damps"],
    ["has_rope", "hasRope", "has_ripe", "has_pipe", "has_ropes"],
    ["met_keeper", "met_keper", "met_kepre", "net_kepre"],
    ["door1", "door2", "door_1", "dor1"],
    ["clé_or", "CLÉ_OR", "cle_or"],
]
SCENE_NAMES = ["hall", "Hall_", "halls", "pit", "pat", "lamp_room", "lamp_rom", "damp_rom", "room1", "room2", "forêt"]
TEXTS = ["Go", "Go", "Wait", "", 'Say "no"', "a\\b", "Été ☃", "{x}: (line 1)", "goto(pit)", "a\n\n  b", "\x1b[2J\u202e"]


class DrawnStory:
    def __init__(self, rng, is_careful):
        """A careful story is short, and has no slips in its names, so it may have no problems at all."""
        self.begin(rng)
        if is_careful:
            self.cast = [rng.choice(row) for row in rng.sample(FLAG_NAMES, 2)]
            written = self.targets = [START] + rng.sample(SCENE_NAMES, rng.randint(1, 2))
        else:
            self.cast = rng.sample(sum(rng.sample(FLAG_NAMES, rng.randint(1, 3)), []), 3)
            self.cast += [name for name in rng.sample(sum(FLAG_NAMES, []), rng.randint(0, 5)) if name not in self.cast]
            *written, stray, other_stray = [START] + rng.sample(SCENE_NAMES, rng.randint(2, 8))
            self.targets = written * 6 + [stray, other_stray]

            # Extras push the flags that matter across the edges of the 64-bit words that hold them.
            for number in range(rng.choice([0, 0, 0, 61, 125])):
                self.starting_value(f"extra{number}")

        for flag in rng.sample(self.cast, len(self.cast)):
            if is_careful or rng.random() < 0.3:
                self.starting_value(flag)
        for name in rng.sample(written, len(written)):
            self.scene(name)

    def begin(self, rng):
        self.rng, self.lines = rng, []
        self.scenes, self.named = {}, {}  # The line that writes each scene, and the set of lines that name it.
        self.choices, self.endings = {}, {}  # The text and the scene, by line.
        self.flags = {}  # Each one's starting value or None, in the order that they first appear.
        self.set_on, self.tested_on = defaultdict(list), defaultdict(list)

    @property
    def line(self):
        """The number of the line that's being written."""
        return len(self.lines) + 1

    def starting_value(self, flag):
        self.flags[flag] = self.rng.random() < 0.5
        self.lines.append(f"{flag} = {self.flags[flag]}")

    def heading(self, name):
        self.scenes[name] = self.line
        self.lines += [f"def {name}():", f"  global {', '.join(self.cast)}"]

    def scene(self, name):
        self.heading(name)
        self.block(name, 1)

    def block(self, scene, depth):
        rng, indent = self.rng, "  " * depth
        for _ in range(rng.randint(1, 4 if depth == 1 else 2)):
            kind = rng.choices(["choice", "if", "set", "goto", "ending", "idle"], [9, 9 - 3 * depth, 4, 1, 2, 1])[0]
            if kind == "if":
                for word in ["if"] + ["elif"] * rng.randint(0, 2) + ["else"] * rng.randint(0, 1):
                    self.lines.append(indent + ("else:" if word == "else" else f"{word} {self.condition()}:"))
                    if rng.random() < 0.25:
                        self.lines.append(f"{indent}  {self.prose()}")
                    else:
                        self.block(scene, depth + 1)
            else:
                self.lines.append(indent + self.statement(scene, kind))

    def prose(self):
        """Returns a line of prose, which an if may pick."""
        test = f"if {self.condition()}: " if self.rng.random() < 0.4 else ""
        return test + self.statement(None, "idle")

    def with_more_prose(self):
        """Returns the story's lines, with ifs that only pick prose put in at any depth."""
        rng, lines = self.rng, []
        for line in self.lines:
            indent = line[: len(line) - len(line.lstrip())]
            if indent and not line.lstrip().startswith(("elif", "else")) and rng.random() < 0.4:
                one, other, third = rng.choices(list(self.flags) + ["brand_new"], k=3)
                parts = [f"if {one}: say('')", f"elif not {other}:", f"  if {third}: ...", "else: 'Prose.'"]
                lines += [indent + part for part in parts[: rng.choice([1, 3, 4])]]
            lines.append(line)
        return lines

    def statement(self, scene, kind):
        rng = self.rng
        text = rng.choice(TEXTS)
        if kind == "choice":
            self.choices[self.line] = text, scene
            flags = [self.mention(flag, self.set_on) for flag in rng.sample(self.cast, rng.randint(0, 2))]
            changes = "".join(f", {flag}={rng.random() < 0.6}" for flag in flags)
            return f"choice({text!r}, {self.target()}{changes})"
        if kind == "ending":
            self.endings[self.line] = text, scene
            return f"ending({text!r})"
        if kind == "set":
            return f"{self.mention(rng.choice(self.cast), self.set_on)} = {self.condition()}"
        if kind == "goto":
            return "; ".join([f"goto({self.target()})"] * rng.choice([1, 1, 2]))
        return rng.choice([f"say({text!r})", repr(text), "pass  # goto(pit)", "..."])

    def condition(self, depth=2):
        rng = self.rng
        if depth == 0 or rng.random() < 0.5:
            if rng.random() < 0.2:
                return rng.choice(["True", "False"])
            return self.mention(rng.choice(self.cast), self.tested_on)
        if rng.random() < 0.4:
            return f"not {self.condition(depth - 1)}"
        parts = [self.condition(depth - 1) for _ in range(rng.randint(2, 3))]
        return "(" + rng.choice([" and ", " or "]).join(parts) + ")"

    def mention(self, flag, lines_by_flag):
        self.flags.setdefault(flag, None)
        lines_by_flag[flag].append(self.line)
        return flag

    def target(self):
        name = self.rng.choice(self.targets)
        self.named.setdefault(name, set()).add(self.line)
        return name


class DrawnMaze(DrawnStory):
    """A story with a cellar that readers can fall into from many scenes, and can seldom leave."""

    def __init__(self, rng):
        self.begin(rng)
        self.cast = [rng.choice(row) for row in rng.sample(FLAG_NAMES, 2)]
        names = rng.sample(SCENE_NAMES, rng.randint(5, 8))
        cellar, upstairs = names[:3], [START] + names[3:]
        for name in rng.sample([START] + names, len(names) + 1):
            self.targets = cellar if name in cellar else upstairs * 2 + cellar
            self.heading(name)
            if name == upstairs[-1] or rng.random() < 0.1:
                self.lines.append(f"  if {self.condition(1)}: {self.statement(name, 'ending')}")
            if name != START and rng.random() < 0.3:
                self.lines.append(f"  if {self.condition(1)}: {self.statement(name, 'goto')}")
            for _ in range(rng.randint(1, 2) if name in cellar else rng.randint(2, 4)):
                self.lines.append("  " + self.statement(name, "choice"))
