"""Reads what a parameter starts as when its caller leaves it out."""
import ast
import functools
import itertools
from collections import ChainMap
from typing import NamedTuple

from stet import Declared, Kind

from .dicts import whole_keys
from .kinds import shown_by
from .nodes import assignments, is_none, own_nodes, parameters_of
from .scopes import FileDict

MAX_NESTING = 8  # The analysis follows nothing that's inside more collections than this.
STRING_MAKERS = {"str", "repr", "chr", "bin", "hex", "oct", "format", "join", "lower", "upper", "title", "capitalize",
                 "strip", "lstrip", "rstrip", "replace"}


class Contents:
    """Works out what a default holds, from how it's written. `names` are bound around it."""

    def __init__(self, names, file_values):
        self.names, self.values = names, ChainMap({}, file_values)

    def bind(self, clause):
        match clause:
            case ast.comprehension(ast.Name(name), source):
                self.values[name] = self.items(source)
            case ast.comprehension(ast.Tuple([*_, ast.Name(name)]), source):
                self.values[name] = self.paired(source)

    def shown(self, node):
        match node:
            case ast.Constant(bytes()):
                return Declared.other_class
            case ast.Call(ast.Name(name) | ast.Attribute(_, name)) if name in STRING_MAKERS:
                return Declared.collection(Kind.text)
            case ast.Call(ast.Name("sorted") | ast.Attribute(_, "split")):
                return Declared.collection(Kind.list)
            case ast.Call(ast.Attribute(_, "fromkeys")):
                return Declared.collection(Kind.dict)
        return shown_by(node, self.names, ())

    def sources(self, node):
        """Returns the collections that a value may be, or be cut or joined from."""
        pending, seen = [node], {node: None}
        for part in pending:
            match part:
                case ast.Name(name):
                    parts = self.values.get(name, [])
                case ast.BinOp(whole, ast.Mod()) | ast.Subscript(whole, ast.Slice()) | ast.Call(ast.Attribute(whole, "copy")):
                    parts = [whole]
                case ast.BinOp(a, _, b) | ast.IfExp(_, a, b):
                    parts = [a, b]
                case _:
                    parts = []
            pending += [new for new in parts if new not in seen]
            seen.update(dict.fromkeys(parts))
        return list(filter(self.shown, seen))

    def paired(self, node):
        """Returns the values that a dict would get from this."""
        match node:
            case ast.Call(ast.Name("enumerate"), [whole, *_]) | ast.Call(ast.Name("zip"), [*_, whole]):
                return self.items(whole)
            case ast.List(pairs) | ast.Tuple(pairs):
                return [item for pair in pairs for item in self.items(pair)[-1:]]
        return self.items(node)

    def items(self, node):
        """Returns what a collection is written with. A dict's items are its values."""
        match node:
            case ast.List(items) | ast.Tuple(items) | ast.Set(items) | ast.Dict(_, items):
                return items
            case ast.ListComp(item) | ast.SetComp(item) | ast.GeneratorExp(item) | ast.DictComp(_, item):
                for clause in node.generators:
                    self.bind(clause)
                return [item]
            case ast.Constant(str()) | ast.Call(ast.Attribute(_, "split")):
                return [ast.Constant("")]
            case ast.Call(ast.Attribute(_, "fromkeys"), [_, item]):
                return [item]
            case ast.Call(_, given, named) if self.shown(node) == Declared.collection(Kind.dict):
                return [item for whole in given for item in self.paired(whole)] + [part.value for part in named]
            case ast.Call(_, [whole, *_]) if self.shown(node):
                return self.items(whole)
        return []

    def kinds(self, default):
        """Yields the kind of its items, then of theirs, until they're small. None means that there's no one kind."""
        wholes = self.sources(default)
        for _ in range(MAX_NESTING):
            items = [self.sources(item) for whole in wholes for item in self.items(whole) if not is_none(item)]
            wholes = list(dict.fromkeys(itertools.chain(*items)))
            if not wholes:
                return
            shown = list(map(self.shown, wholes))
            kind = next((kind for kind in Kind if all(each == Declared.collection(kind) for each in shown)), None)
            yield kind if all(items) else None
            if kind in (None, Kind.text) or not all(items):
                return


def fallbacks(node):
    """Yields each name that a statement gives a value if it's missing, with that value."""
    match node:
        case ast.If(ast.Compare(ast.Name(tested), [ast.Is() | ast.Eq()], [ast.Constant(None)])
                    | ast.UnaryOp(ast.Not(), ast.Name(tested)), body):
            yield from ((name, value) for line in body for name, value in assignments(line) if name == tested)
    for name, value in assignments(node):
        match value:
            case ast.BoolOp(ast.Or(), [ast.Name(kept), other, *more]) if kept == name:
                yield name, value if more else other
            case (ast.IfExp(ast.Compare(ast.Name(tested), [ast.Is()], [ast.Constant(None)]), other, ast.Name(kept))
                  | ast.IfExp(ast.Compare(ast.Name(tested), [ast.IsNot()], [ast.Constant(None)]), ast.Name(kept), other)
                  ) if tested == kept == name:
                yield name, other


def first_fallbacks(body):
    """Returns the first value that a function puts in place of each missing name."""
    found = [pair for node in own_nodes(body) for pair in fallbacks(node)]
    return dict(sorted(found, key=lambda pair: (pair[1].lineno, pair[1].col_offset), reverse=True))


class Reading(NamedTuple):
    """What a default says of its parameter. Parameter in syntax.stet describes each."""
    shows: Declared | None
    keys: list[int]
    holds: list[Kind | None]


class Defaults:
    def __init__(self, outline, lasting):
        self.outline, self.lasting = outline, lasting

    @functools.cached_property
    def file_values(self):
        """Has each expression that the top of the file assigns to a name."""
        values = {}
        for node in own_nodes(self.outline.tree.body):
            for name, value in assignments(node):
                values.setdefault(name, []).append(value)
        return values

    def read(self, definition):
        """Yields each parameter of a function, with its default as it's written and the Reading of that."""
        written, scope = parameters_of(definition.node), definition.scope
        replacements = first_fallbacks(definition.node.body) if any(is_none(default) for _, default in written) else {}
        for parameter, default in written:
            if is_none(default):
                # What replaces None is made inside the function, and afresh, so no other code has taken its keys.
                value, names = replacements.get(parameter.arg), ChainMap(scope.names, scope.outer.names)
                keys = whole_keys(value)
            else:
                value, names = default, scope.outer.names
                meaning = isinstance(value, ast.Name) and scope.outer.find(value.id)
                keys = self.lasting.sure_keys(meaning.value if isinstance(meaning, FileDict) else value)
            holds = list(Contents(scope.outer.names, self.file_values).kinds(value)) if value else []
            yield parameter, default, Reading(shown_by(value, names, self.outline.classes), keys, holds)
