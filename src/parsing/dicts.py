"""Finds the keys that a dict is written with, and follows where it goes to see whether it could lose them."""
import ast
import functools

from stet import Variable

from .nodes import DEFINITIONS, MAX_INTEGER, parameters_of
from .scopes import FileDict, imported

READERS = {"len", "list", "tuple", "set", "dict", "sorted", "reversed", "enumerate", "sum", "min", "max", "str", "repr"}
PRINTERS = {"print", "pprint.pprint"}
KEEPING_METHODS = {"get", "keys", "values", "items", "copy", "setdefault", "update"}

# Where a value goes, if not to a Variable or a FileDict: nowhere that could remove an entry, or out of sight.
NOWHERE, ANYWHERE = "nowhere", "anywhere"


def whole_keys(node):
    """Returns the keys that a dict is written with as whole numbers, in rising order."""
    keys = set()
    for key in node.keys if isinstance(node, ast.Dict) else []:
        match key:
            case ast.Constant(number) | ast.UnaryOp(ast.USub() | ast.UAdd(), ast.Constant(number)):
                if type(number) is int and number <= MAX_INTEGER:
                    keys.add(ast.literal_eval(key))
    return sorted(keys)


def holder(name, scope):
    meaning = scope.find(name)
    return meaning if isinstance(meaning, (Variable, FileDict)) else ANYWHERE


class LastingDicts:
    """Answers for the dicts that outlive a call: defaults, and those at the top of the file."""

    def __init__(self, outline):
        self.outline = outline

    def sure_keys(self, node):
        """Returns the whole-number keys that it's written with, or none of them if it may have lost any entry."""
        keys = whole_keys(node)
        return [] if keys and node in self.may_lose_entries else keys

    def destinations(self, node, scope, own):
        """Says where the values of a node's parts go, if its own goes to `own`. Any other part's may go anywhere."""
        match node:
            case (ast.Expr() | ast.Compare() | ast.BinOp() | ast.UnaryOp() | ast.FormattedValue() | ast.If() | ast.While()
                  | ast.Assert() | ast.For() | ast.comprehension() | ast.Subscript(ctx=ast.Load() | ast.Store())):
                return dict.fromkeys(ast.iter_child_nodes(node), NOWHERE)
            case ast.Attribute(owner, name) if name in KEEPING_METHODS:
                return {owner: NOWHERE}
            case ast.BoolOp(_, values):
                return dict.fromkeys(values, own)
            case ast.IfExp(test, yes, no):
                return {test: NOWHERE, yes: own, no: own}
            case ast.keyword(_, value):
                return {value: own}
            case ast.Assign([ast.Name(name)], value) | ast.AnnAssign(ast.Name(name), _, value):
                return {value: holder(name, scope)}
            case ast.Call(function, given) if (name := imported(function, scope)) in PRINTERS or name in READERS and len(given) == 1:
                return dict.fromkeys(given, NOWHERE)
            case ast.Call(ast.Name(name), given, named) if isinstance(callee := scope.find(name), DEFINITIONS):
                definition = self.outline.definitions[callee]
                if definition.other_decorators() or callee.args.vararg or callee.args.kwarg or ast.Starred in map(type, given):
                    return {}
                holders = {parameter.arg: holder(parameter.arg, definition.scope) for parameter, _ in parameters_of(callee)}
                return dict(zip(given, holders.values())) | {part: holders.get(part.arg, ANYWHERE) for part in named}
        return {}

    @functools.cached_property
    def may_lose_entries(self):
        """Has each dict as it's written, if any code in the file could take an entry out of it."""
        sources, pending = {}, [(self.outline.tree, self.outline.file, NOWHERE)]
        while pending:
            node, scope, destination = pending.pop()
            match node:
                case ast.Dict():
                    sources.setdefault(destination, []).append(node)
                case ast.Name(name, ast.Load()) if (source := holder(name, scope)) != ANYWHERE:
                    sources.setdefault(destination, []).append(source)
                case ast.Global(names) | ast.Nonlocal(names):
                    sources.setdefault(ANYWHERE, []).extend(holder(name, around) for name in names for around in (scope, scope.outer or scope))
            if node in self.outline.definitions:
                inner = self.outline.definitions[node].scope
                pending += [(default, scope, holder(parameter.arg, inner)) for parameter, default in parameters_of(node) if default]
                pending += [(decorator, scope, ANYWHERE) for decorator in node.decorator_list]
                pending += [(statement, inner, NOWHERE) for statement in node.body]
            else:
                known = self.destinations(node, scope, destination)
                pending += [(part, scope, known.get(part, ANYWHERE)) for part in ast.iter_child_nodes(node)]

        exposed, pending = set(), [ANYWHERE]
        while pending:
            exposed.update(found := sources.pop(pending.pop(), []))
            pending += found
        return exposed
