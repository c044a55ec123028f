"""A slow model of which flags matter. It lists every way down a scene, one by one."""
import ast
from collections import namedtuple

# `listed` has the target and the changed flags of each choice so far.
Way = namedtuple("Way", "set listed")
TOP = Way(frozenset(), frozenset())


def written_scenes(lines):
    return [node for node in ast.parse("\n".join(lines)).body if isinstance(node, ast.FunctionDef)]


def called(node):
    return node.value.func.id if isinstance(node, ast.Expr) and isinstance(node.value, ast.Call) else None


def flags_in(condition):
    return {node.id for node in ast.walk(condition) if isinstance(node, ast.Name)}


def only_picks_prose(branch):
    """Python nests each elif in the part before, so this covers the later parts too."""
    nodes = list(ast.walk(branch))
    return not any(isinstance(node, ast.Assign) or called(node) not in [None, "say"] for node in nodes)


def run(nodes, ways, tested, exits):
    """Returns the ways that get to the end of these lines. Notes the flags tested first, and each jump."""
    for node in nodes:
        if isinstance(node, ast.If):
            if not only_picks_prose(node):
                tested.update(flag for way in ways for flag in flags_in(node.test) - way.set)
            ways = run(node.body, ways, tested, exits) | run(node.orelse, ways, tested, exits)
        elif isinstance(node, ast.Assign):
            tested.update(flag for way in ways for flag in flags_in(node.value) - way.set)
            ways = {way._replace(set=way.set | {node.targets[0].id}) for way in ways}
        elif called(node) == "choice":
            choice = node.value.args[1].id, frozenset(change.arg for change in node.value.keywords)
            ways = {way._replace(listed=way.listed | {choice}) for way in ways}
        elif called(node) == "goto":
            exits.update((node.value.args[0].id, way.set) for way in ways)
            ways = set()
        elif called(node) == "ending":
            ways = set()
    return ways


def flags_that_matter(lines):
    """Returns the flags that matter at each written scene."""
    matter, exits = {}, {}
    for scene in written_scenes(lines):
        matter[scene.name], exits[scene.name] = set(), set()
        for way in run(scene.body, {TOP}, matter[scene.name], exits[scene.name]):
            exits[scene.name].update((target, way.set | changed) for target, changed in way.listed)
    while True:
        more = {
            name: flags.union(*(matter.get(to, set()) - changed for to, changed in exits[name]))
            for name, flags in matter.items()
        }
        if more == matter:
            return matter
        matter = more
