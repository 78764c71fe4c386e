"""Says what kind of value an annotation declares, or an expression is written as."""
import ast
import functools
import warnings

from stet import Declared, Kind, Part

from .nodes import COMPREHENSIONS, DISPLAYS, is_none

ANNOTATIONS = {
    "list": Kind.list, "sequence": Kind.list, "tuple": Kind.tuple, "str": Kind.text, "set": Kind.set,
    "frozenset": Kind.set, "dict": Kind.dict, "mapping": Kind.dict, "deque": Kind.deque,
    "abstractset": Kind.set, "mutableset": Kind.set, "mutablemapping": Kind.dict, "ordereddict": Kind.dict,
}
OTHER_CLASSES = {"Counter", "defaultdict", "ChainMap", "bytes", "bytearray", "range"}
NUMBERS = {"int", "float", "bool"}
TYPE_MODULES = {"builtins", "collections", "typing", "typing_extensions"}
CONSTRUCTORS = {
    "list": Kind.list, "tuple": Kind.tuple, "set": Kind.set, "frozenset": Kind.set, "dict": Kind.dict,
    "deque": Kind.deque, "collections.deque": Kind.deque,
    "OrderedDict": Kind.dict, "collections.OrderedDict": Kind.dict, "typing.OrderedDict": Kind.dict,
}


def unquoted(annotation):
    if not isinstance(annotation, ast.Constant) or not isinstance(annotation.value, str):
        return annotation
    try:
        with warnings.catch_warnings(action="ignore"):
            return ast.parse(annotation.value, mode="eval").body
    except (SyntaxError, ValueError, RecursionError, MemoryError):
        return None  # Python allows any text there.


def type_name(node, names, classes):
    """Returns the name of a standard type in lower case, or None if it's a class from anywhere else."""
    root = node
    while isinstance(root, ast.Attribute):
        root = root.value
    if not isinstance(root, ast.Name):
        return ""
    imported = names.get(root.id) if isinstance(names.get(root.id), str) else None
    if root.id in classes or imported and imported.split(".")[0] not in TYPE_MODULES:
        return None
    return getattr(node, "attr", (imported or root.id).split(".")[-1]).lower()


def alternatives(annotation, name_of):
    """Yields each type but None that an annotation allows, as its name and what's in its brackets."""
    pending = [annotation]
    while pending:
        node = unquoted(pending.pop())
        outer, inner = (node.value, node.slice) if isinstance(node, ast.Subscript) else (node, None)
        name = name_of(outer)
        parts = inner.elts if isinstance(inner, ast.Tuple) else [inner]
        if isinstance(node, ast.BinOp) and isinstance(node.op, ast.BitOr):
            pending += [node.left, node.right]
        elif name in ("optional", "union"):
            pending += parts
        elif not is_none(node):
            yield name, parts


def annotated(node, name_of, path=()):
    """Yields what an annotation such as `list[str]` declares, each with the path to it."""
    types = list(alternatives(node, name_of))
    if any(name is None or name in map(str.lower, OTHER_CLASSES) for name, _ in types):
        yield list(path), Declared.other_class
        return
    kinds = {ANNOTATIONS.get(name) for name, _ in types}
    if types and not path and all(name in NUMBERS for name, _ in types):
        yield [], Declared.number
    if kinds == {None} and any(name == "float" for name, _ in types):
        yield list(path), Declared.float(any(name not in ("float", "bool") for name, _ in types))
    if len(kinds) != 1 or None in kinds:
        return
    [kind] = kinds
    yield list(path), Declared.collection(kind)
    if len(types) > 1:
        return
    [(_, parts)] = types
    if kind == Kind.dict and len(parts) == 2:
        yield from annotated(parts[0], name_of, (*path, Part.key))
        yield from annotated(parts[1], name_of, (*path, Part.item))
    elif kind == Kind.tuple:
        items = [list(annotated(part, name_of, (*path, Part.item)))
                 for part in parts if getattr(part, "value", None) is not Ellipsis]
        yield from functools.reduce(shared, items or [[]])
    elif parts:
        yield from annotated(parts[0], name_of, (*path, Part.item))


def shared(first, second):
    """Returns what two annotations both declare. Nothing is said of what's inside a part where they differ."""
    disputed = [pair[0] for pair in first + second if (pair in first) != (pair in second)]
    return [(path, declared) for path, declared in first if not any(path[:len(outer)] == outer for outer in disputed)]


def constructed(function, names, classes):
    """Returns what a call of `function` is known to make, if anything."""
    match function:
        case ast.Name(name):
            meaning = names.get(name, name)
        case ast.Attribute(owner, name):
            module = getattr(owner, "id", None)
            meaning = f"{names.get(module, module)}.{name}"
        case _:
            return None
    if meaning in CONSTRUCTORS:
        return Declared.collection(CONSTRUCTORS[meaning])
    if isinstance(meaning, str | None):  # It's None for a class in the file.
        name = (meaning or name).split(".")[-1]
        return Declared.other_class if name in OTHER_CLASSES or name in classes else None


def shown_by(value, names, classes):
    """Returns what a value is written as, if that says anything. `names` are bound around it."""
    match value:
        case ast.Constant(str()) | ast.JoinedStr():
            return Declared.collection(Kind.text)
        case ast.List() | ast.Tuple() | ast.Set():
            return Declared.collection(DISPLAYS[type(value)])
        case ast.Dict():
            return Declared.collection(Kind.dict)
        case ast.ListComp() | ast.SetComp() | ast.DictComp():
            return Declared.collection(COMPREHENSIONS[type(value)])
        case ast.Call(ast.Subscript(function) | function):
            return constructed(function, names, classes)
