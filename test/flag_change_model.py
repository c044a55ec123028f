"""A slow model of which flag changes can never be made: those below a line that every way leaves at."""
import ast

from mattering_model import called, written_scenes


def always_leaves(node):
    """Python nests each elif in the part before, and a missing else has no lines, so it never leaves."""
    if isinstance(node, ast.If):
        return any(map(always_leaves, node.body)) and any(map(always_leaves, node.orelse))
    return called(node) in ["goto", "ending"]


def flag_changes(nodes, above):
    """Yields each flag change in these lines, in written order, with the lines that a way has to get past first."""
    for at, node in enumerate(nodes):
        passed = above + nodes[:at]
        if isinstance(node, ast.Assign):
            yield node, passed
        elif isinstance(node, ast.If):
            yield from flag_changes(node.body, passed)
            yield from flag_changes(node.orelse, passed)


def never_made(lines):
    """Returns the report's entry for each flag change that no way gets to."""
    return [
        f"{change.targets[0].id} in {scene.name} (line {change.lineno})"
        for scene in written_scenes(lines)
        for change, passed in flag_changes(scene.body, [])
        if any(map(always_leaves, passed))
    ]
