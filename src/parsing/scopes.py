"""Finds the functions in a file, and what each name means in them."""
import ast
import builtins
import itertools
from typing import NamedTuple

from stet import Declared, Kind, Variable

from .kinds import shown_by
from .nodes import DEFINITIONS, bindings, is_fixed, is_none, own_nodes

CACHES = {"functools.cache", "functools.lru_cache"}


class FileDict(NamedTuple):
    value: ast.expr


class Scope:
    """Maps a name to a Variable, a definition, an imported name, a fixed expression, a FileDict or None."""

    def __init__(self, names, outer=None):
        self.names, self.outer = names, outer

    def find(self, name):
        if name in self.names:
            return self.names[name]
        if self.outer:
            return self.outer.find(name)
        return name if hasattr(builtins, name) and "*" not in self.names else None

    def file(self):
        return self.outer.file() if self.outer else self


def imported(node, scope):
    """Returns the full name of what a name or an attribute was imported as, if it was."""
    match node:
        case ast.Name(name) if isinstance(meaning := scope.find(name), str):
            return meaning
        case ast.Attribute(ast.Name(name), member) if isinstance(module := scope.find(name), str):
            return f"{module}.{member}"


def keeps_everything(decorator, scope):
    """Whether a cache from functools has no limit. It's None for any other decorator."""
    if not isinstance(decorator, ast.Call):
        return {"functools.cache": True, "functools.lru_cache": False}.get(imported(decorator, scope))
    options = dict(zip(["maxsize", "typed"], decorator.args)) | {option.arg: option.value for option in decorator.keywords}
    size = options.get("maxsize")
    if isinstance(size, ast.Name):
        size = scope.find(size.id)
    is_function = isinstance(size, (ast.Lambda, *DEFINITIONS))  # It would be cached, and run as the decorator.
    if imported(decorator.func, scope) == "functools.lru_cache" and not is_function:
        return is_none(size)


def is_plain_dict(node, scope):
    """Whether it makes a dict without any of the student's functions or variables."""
    def is_plain(name):
        meaning = scope.find(name)
        return isinstance(meaning, (str, ast.expr)) or meaning is None and name not in scope.file().names

    return (shown_by(node, scope.file().names, ()) == Declared.collection(Kind.dict)
            and all(is_plain(part.id) for part in ast.walk(node) if isinstance(part, ast.Name)))


def starred_caches(tree):
    """Returns the bindings that the file's decorators take from `from functools import *`."""
    decorators = {getattr(getattr(decorator, "func", decorator), "id", None)
                  for node in ast.walk(tree) for decorator in getattr(node, "decorator_list", [])}
    return [(name, f"functools.{name}") for name in ("cache", "lru_cache") if name in decorators]


def file_bindings(tree):
    """Returns the file's bindings. A cache counts once, however often and however it's imported."""
    found, star = list(bindings(tree.body)), ("*", "functools.*")
    if star in found and (caches := starred_caches(tree)):
        found = [binding for binding in found if binding != star] + caches
    imports = {binding for binding in found if binding[1] == "functools" or binding[1] in CACHES}
    return [binding for binding in found if binding not in imports] + sorted(imports)


def file_scope(tree):
    found = {}
    for name, meaning in file_bindings(tree):
        if meaning not in ("math.*", "typing.*", "collections.*"):  # Any other might replace a builtin.
            found.setdefault(name, []).append(meaning)
    names = {name: meanings[0] if len(meanings) == 1 else None for name, meanings in found.items()}
    for node in tree.body:
        match node:
            case ast.Assign([ast.Name(name)], value) if len(found[name]) == 1 and is_fixed(value):
                names[name] = value
            case ast.Assign([ast.Name(name)], value) | ast.AnnAssign(ast.Name(name), _, value) if len(found[name]) == 1:
                if is_plain_dict(value, Scope(names)):
                    names[name] = FileDict(value)
    for node in ast.walk(tree):
        if isinstance(node, ast.Global):
            names.update(dict.fromkeys(node.names))
    return Scope(names)


class Definition(NamedTuple):
    node: ast.FunctionDef | ast.AsyncFunctionDef
    position: int  # Where it stands among all of the file's functions.
    name: str
    is_nested: bool
    scope: Scope
    scope_id: int
    keeps_all: bool | None  # It's None unless its outermost decorator is a cache.

    def other_decorators(self):
        return self.node.decorator_list if self.keeps_all is None else self.node.decorator_list[1:]


class Outline:
    """Has every function in a file, with the names that it can see."""

    def __init__(self, tree):
        self.tree, self.file = tree, file_scope(tree)
        self.classes = {node.name for node in ast.walk(tree) if isinstance(node, ast.ClassDef)}
        self.ids = itertools.count()  # The translation goes on to take its ids from here too.
        self.definitions = {}  # The Definition of each `def`, by its node.
        self.assigned = set()  # Each variable that its function's body binds.
        self.instances = set()  # Each method's first parameter.
        self.declare(tree.body, self.file)

    def declare(self, body, outer, prefix="", is_nested=False):
        """Numbers every function, and works out the names that each can see."""
        around = Scope(dict(bindings(body)), outer) if prefix else outer  # Only decorators see a class's names.
        for node in own_nodes(body):
            if isinstance(node, ast.ClassDef) and not is_nested:
                self.declare(node.body, outer, f"{prefix}{node.name}.")
            elif isinstance(node, DEFINITIONS):
                scope_id, names = next(self.ids), {}
                parameters = [(part.arg, None) for part in ast.iter_child_nodes(node.args) if isinstance(part, ast.arg)]
                bound = list(bindings(node.body))
                self.assigned.update(Variable(scope_id, name) for name, _ in bound)
                for name, meaning in [*parameters, *bound]:
                    variable = meaning or Variable(scope_id, name)
                    names[name] = variable if names.get(name, variable) == variable else None
                if prefix and (positional := node.args.posonlyargs + node.args.args):
                    self.instances.add(Variable(scope_id, positional[0].arg))
                keeps_all = keeps_everything(node.decorator_list[0], around) if node.decorator_list else None
                scope = Scope(names, outer)
                self.definitions[node] = Definition(
                    node, len(self.definitions), prefix + node.name, is_nested, scope, scope_id, keeps_all)
                self.declare(node.body, scope, is_nested=True)
