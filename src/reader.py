"""The Python side of reader.stet. It parses a story, and never runs any of it."""
import ast
import re
import tokenize
import warnings
from contextlib import suppress
from types import EllipsisType

from stet import Arm, Choice, Condition, Consequence, Ending, Flag, FlagChange, Mistake, Scene, Step, Story, Unreadable

# Prose with a stray backslash makes the parser print a warning.
warnings.simplefilter("ignore")

# Only about 250 levels of nesting can cross to Stet, and Python's 100 levels of ifs may take 200.
MAX_CONDITION_DEPTH = 40

# A zero byte, or the surrogate that stands for a byte that couldn't be decoded.
NOT_TEXT = re.compile("[\0\ud800-\udfff]")
LINE_BREAK = re.compile("\r\n?|\n")

USAGE = {
    "choice": 'choice("Text", scene), with any flag changes after the scene, such as has_key=True',
    "goto": "goto(scene)",
    "ending": 'ending("Title")',
    "say": 'say("Text")',
}


class Misread(Exception):
    def __init__(self, node, message):
        self.mistake = Mistake(node.lineno, message)


def read(source):
    try:
        return StoryReader().read(ast.parse(decode(source)))
    except SyntaxError as error:
        raise Unreadable([Mistake(error.lineno or None, error.msg)]) from None
    except ValueError as error:
        raise Unreadable([Mistake(None, str(error))]) from None
    except (RecursionError, MemoryError):
        raise Unreadable([Mistake(None, "the story is nested too deeply for Python to read")]) from None


def decode(source):
    """Python would take even "# Decoding: a tale" to name an encoding, so UTF-8 is tried first."""
    text = source.decode("utf-8-sig", "surrogateescape")
    if NOT_TEXT.search(text):
        with suppress(SyntaxError, LookupError, UnicodeError):
            text = source.decode(named_encoding(source))
    if found := NOT_TEXT.search(text):
        line = len(LINE_BREAK.findall(text, 0, found.start())) + 1
        raise Unreadable([Mistake(line, "this line isn't UTF-8 text, so save the story as UTF-8")])
    return text


def named_encoding(source):
    # The lines that it looks through have to be UTF-8, and any bytes can be converted from Latin-1.
    lines = (line.decode("latin-1").encode() for line in source.splitlines(keepends=True))
    return tokenize.detect_encoding(lines.__next__)[0]


class StoryReader:
    def __init__(self):
        self.scenes, self.scene_numbers = [], {}
        self.flags, self.flag_numbers = [], {}
        self.choices, self.endings, self.flag_changes, self.mistakes = [], [], [], []
        self.current_scene = None

    def read(self, module):
        # The written scenes are numbered first, so that reports list them in the story's order.
        for node in module.body:
            if isinstance(node, ast.FunctionDef):
                self.scene_number(node.name)
        has_start = "start" in self.scene_numbers

        self.read_each(module.body, self.top_level)
        if not has_start:
            self.mistakes.append(Mistake(None, "the story needs a scene named start"))
        if self.mistakes:
            raise Unreadable(self.mistakes)
        start = self.scene_numbers["start"]
        return Story(self.scenes, self.flags, self.choices, self.endings, self.flag_changes, start)

    def read_each(self, nodes, read_one):
        """Carries on after a mistake, so that one run points out all of them."""
        results = []
        for node in nodes:
            try:
                results.append(read_one(node))
            except Misread as error:
                self.mistakes.append(error.mistake)
        return [result for result in results if result is not None]

    def top_level(self, node):
        match node:
            case ast.FunctionDef():
                self.scene(node)
            case ast.Assign([ast.Name(name)], ast.Constant(bool(value))):
                if self.current_scene is not None:
                    message = "indent this flag change, or move it above the first scene if it's a starting value"
                    raise Misread(node, message)
                number = self.flag_number(name)
                if self.flags[number].initial is not None:
                    raise Misread(node, f"the flag {name} already has a starting value")
                self.flags[number] = self.flags[number]._replace(initial=value)
            case ast.Expr(ast.Constant(str())):
                pass
            case ast.ImportFrom(names=names) if all(each.name in USAGE and not each.asname for each in names):
                pass
            case ast.Import() | ast.ImportFrom():
                raise Misread(node, "a story is one file, and can import only choice, goto, ending and say")
            case _:
                raise Misread(node, "expected a scene, or a flag's starting value such as has_key = False")

    def scene(self, node):
        number = self.current_scene = self.scene_numbers[node.name]
        extras = sorted({part.lineno for part in heading_extras(node)})
        self.mistakes += [Mistake(line, "a scene can't have parameters, decorators or annotations") for line in extras]
        if self.scenes[number].written_on is not None:
            message = f"the scene {node.name} is already written on line {self.scenes[number].written_on}"
            self.mistakes.append(Mistake(node.lineno, message))
            self.read_each(node.body, self.step)
        else:
            steps = self.read_each(node.body, self.step)
            self.scenes[number] = self.scenes[number]._replace(written_on=node.lineno, steps=steps)

    def step(self, node):
        """Returns None for a statement that has no effect on where the reader can go."""
        match node:
            case ast.Assign([ast.Name(name)], value):
                flag = self.flag_set(name, node)
                self.flag_changes.append(FlagChange(flag, self.current_scene, node.lineno))
                return Step.change(flag, self.condition(value), len(self.flag_changes) - 1)
            case ast.If():
                return Step.branch(self.read_each(split_if(node), self.arm))
            case ast.Expr(ast.Call(ast.Name(name)) as call) if name in USAGE:
                return self.call(name, call)
            case ast.Expr(ast.Call(ast.Name(name))) | ast.Return(ast.Name(name) | ast.Call(ast.Name(name))) if (
                name in self.scene_numbers
            ):
                raise Misread(node, f"to jump to that scene, write goto({name})")
            case ast.Pass() | ast.Global() | ast.Expr(ast.Constant(str() | EllipsisType())):
                return None
        raise Misread(node, "expected choice(...), goto(...), ending(...), say(...), an if or a flag change")

    def arm(self, part):
        test, body = part
        conditions = self.read_each([test], self.condition) if test else [Condition.otherwise]
        steps = self.read_each(body, self.step)
        return Arm(conditions[0], steps) if conditions else None

    def call(self, name, node):
        match name, node.args, node.keywords:
            case "choice", [ast.Constant(str(label)), ast.Name(target)], keywords:
                consequences = [self.consequence(keyword) for keyword in keywords]
                if len({consequence.flag for consequence in consequences}) < len(consequences):
                    raise Misread(node, "this choice sets the same flag twice")
                target = self.scene_named(target, node)
                self.choices.append(Choice(as_utf8(label), self.current_scene, node.lineno, target, consequences))
                return Step.offer(len(self.choices) - 1)
            case "goto", [ast.Name(target)], []:
                return Step.jump(self.scene_named(target, node))
            case "ending", [ast.Constant(str(title))], []:
                self.endings.append(Ending(as_utf8(title), self.current_scene, node.lineno))
                return Step.end(len(self.endings) - 1)
            case "say", [ast.Constant(str())], []:
                return None
        raise Misread(node, f"expected {USAGE[name]}")

    def consequence(self, node):
        match node:
            case ast.keyword(str(name), ast.Constant(bool(value))):
                return Consequence(self.flag_set(name, node), value)
        raise Misread(node, "a choice can only set a flag to True or False")

    def condition(self, node, depth=0):
        if depth > MAX_CONDITION_DEPTH:
            raise Misread(node, f"a condition can't be nested more than {MAX_CONDITION_DEPTH} deep")
        match node:
            case ast.Constant(bool(value)):
                return Condition.fixed(value)
            case ast.Name(name):
                number = self.flag_number(name)
                self.flags[number].tested_on.append(node.lineno)
                return Condition.flag(number)
            case ast.UnaryOp(ast.Not(), inner):
                return Condition.negated(self.condition(inner, depth + 1))
            case ast.BoolOp(ast.And(), parts):
                return Condition.all_of([self.condition(part, depth + 1) for part in parts])
            case ast.BoolOp(ast.Or(), parts):
                return Condition.any_of([self.condition(part, depth + 1) for part in parts])
        raise Misread(node, "a condition can only have flags, True, False, and, or and not")

    def scene_number(self, name):
        if name not in self.scene_numbers:
            self.scene_numbers[name] = len(self.scenes)
            self.scenes.append(Scene(name, None, [], []))
        return self.scene_numbers[name]

    def scene_named(self, name, node):
        number = self.scene_number(name)
        self.scenes[number].named_on.append(node.lineno)
        return number

    def flag_number(self, name):
        if name not in self.flag_numbers:
            self.flag_numbers[name] = len(self.flags)
            self.flags.append(Flag(name, None, [], []))
        return self.flag_numbers[name]

    def flag_set(self, name, node):
        number = self.flag_number(name)
        self.flags[number].set_on.append(node.lineno)
        return number


def heading_extras(function):
    """Lists whatever a function has besides its name and body, so that no newer syntax slips through."""
    parts = [*ast.iter_child_nodes(function), *ast.iter_child_nodes(function.args)]
    return [part for part in parts if not isinstance(part, (ast.stmt, ast.arguments))]


def split_if(node):
    """Lists the test and the body of each part of an if. An else has no test.

    Python nests each elif in the part before.
    """
    parts = [(node.test, node.body)]
    while len(node.orelse) == 1 and isinstance(node.orelse[0], ast.If):
        node = node.orelse[0]
        parts.append((node.test, node.body))
    if node.orelse:
        parts.append((None, node.orelse))
    return parts


def as_utf8(text):
    """Spells out any lone surrogate, which a Python string can hold and UTF-8 can't."""
    return text.encode("utf-8", "backslashreplace").decode("utf-8")
