"""Runs a student's code, and counts its steps.

Each trip and each call is a step. An operation on a collection takes its textbook worst case for the
values that it's really given. This is written from how Python works, and shares nothing with src/.
"""
import __future__
import ast
import builtins
import functools
import math
import operator
import random
import re
from collections import deque

MAX_OPERATIONS = 500_000  # Counting is slow for each operation, and quick for the items that it goes through.
MODULES = {"math": math, "random": random}
SEQUENCES = (str, list, tuple, deque)
TABLES = (set, frozenset, dict)
COLLECTIONS = SEQUENCES + TABLES
OPERATORS = {
    ast.Add: "add", ast.Sub: "sub", ast.Mult: "mul", ast.Div: "truediv", ast.FloorDiv: "floordiv", ast.Mod: "mod",
    ast.Pow: "pow", ast.BitAnd: "and", ast.BitOr: "or", ast.BitXor: "xor", ast.Lt: "lt", ast.LtE: "le",
    ast.Gt: "gt", ast.GtE: "ge", ast.Eq: "eq", ast.NotEq: "ne",
}


def length(value):
    return len(value) if isinstance(value, COLLECTIONS) else 0


def weight(value):
    """The steps to go through all of a value, as hashing or printing it does."""
    if isinstance(value, dict):
        return weight(list(value)) + weight(list(value.values()))
    if isinstance(value, str) or not length(value):
        return length(value)
    kinds = set(map(type, value))
    if kinds <= {int} or kinds == {str}:
        return len(value) + (sum(map(len, value)) if str in kinds else 0)
    weights = {key: weight(item) for key, item in dict(zip(map(id, value), value)).items()}  # Items may be repeated.
    return len(value) + sum(map(weights.get, map(id, value)))


def comparison(a, b):
    """The steps to compare two values, if they only differ at the end."""
    if isinstance(a, TABLES) and isinstance(b, TABLES):
        return min(weight(a), weight(b))
    if type(a) is not type(b) or not length(a):
        return 0
    return min(len(a), len(b)) + (0 if isinstance(a, str) else sum(map(comparison, a, b)))


def search(whole, wanted):
    if isinstance(whole, range):
        return 0 if isinstance(wanted, int) else len(whole)
    if isinstance(whole, (*TABLES, type({}.keys()))):
        return weight(wanted)
    if isinstance(whole, str):
        return len(whole) * max(length(wanted), 1)
    return len(whole) + (sum(comparison(wanted, item) for item in whole) if length(wanted) else 0)


def shift(whole, position):
    """The steps to put in or take out an item in the middle."""
    later = len(range(len(whole))[position:])
    return min(later, len(whole) - later) if isinstance(whole, deque) else later


def method_steps(whole, name, given):
    """The steps of a method. They're paid first, so that nothing huge is ever made."""
    match name, given:
        case "copy" | "clear" | "reverse", []:
            return len(whole)
        case ("pop", []) | ("append" | "appendleft" | "popleft" | "keys" | "values" | "items" | "format", _):
            return 0
        case "pop" | "insert", [position, *_] if isinstance(whole, SEQUENCES):
            return shift(whole, position)
        case "extend", [more]:
            return len(more)
        case "join", [parts]:
            return weight(parts) + len(whole) * max(len(parts) - 1, 0)
        case "replace", [old, new]:
            return search(whole, old) + whole.count(old) * len(new)
        case "startswith" | "endswith", [part]:
            return sum(comparison(whole, each) for each in (part if isinstance(part, tuple) else [part]))
        case _, [wanted, *_]:
            return search(whole, wanted)
        case _ if isinstance(whole, str):
            return len(whole)
    raise NotImplementedError(name)


class Stopped(Exception):
    pass


class Meter:
    """Does each operation for the code, and keeps the count. It stops the code at `limit`."""

    def __init__(self, limit):
        self.limit, self.steps, self.operations, self.longest_piece, self.was_stopped = limit, 0, 0, 0, False

    def spend(self, count):
        self.steps = min(self.steps + count, self.limit)
        self.operations += 1
        if self.steps == self.limit or self.operations == MAX_OPERATIONS:
            self.was_stopped = True
            raise Stopped
        return True

    def made(self, value):
        self.spend(length(value))
        return value

    def formatted(self, text):
        """A number in a format counts as a fixed number of characters, as README.md says."""
        return self.made(re.sub(r"\d+", "0", text))

    def weighed(self, key):
        self.spend(weight(key))
        return key

    def hashing(self, function):
        """Pays for a decorator's lookup. A string remembers its hash, but a tuple doesn't."""
        @functools.wraps(function)
        def look_up(*given):
            self.spend(1 + sum(weight(value) for value in given if isinstance(value, tuple)))
            return function(*given)
        return look_up

    def operate(self, name, a, b):
        if isinstance(a, COLLECTIONS) or isinstance(b, COLLECTIONS):
            match name.removeprefix("i"):
                case "add":
                    self.spend(length(b) + (0 if name == "iadd" and isinstance(a, (list, deque)) else length(a)))
                case "mul":
                    self.spend(length(a) * max(b, 0) if isinstance(b, int) else length(b) * max(a, 0))
                case "mod":
                    return self.formatted(a % b)
                case "sub" | "and" | "or" | "xor":
                    self.spend(weight(a) + weight(b))
                case _:
                    self.spend(comparison(a, b))
        elif name == "mul" and abs(a * b) > 1 << 200:
            raise Stopped
        return getattr(operator, f"__{name}__")(a, b)

    def contains(self, wanted, whole):
        self.spend(search(whole, wanted))
        return wanted in whole

    def ranked(self, items, key, rounds):
        """Pays for comparing each item `rounds` times. Returns a key that isn't worked out again."""
        keys = list(map(key, items)) if key else items
        self.spend(rounds * (len(keys) + (sum(map(comparison, keys, keys[1:])) if keys and length(keys[0]) else 0)))
        remaining = iter(keys)
        return lambda _: next(remaining)

    def method(self, whole, name, *given, key=None, reverse=False):
        if name == "sort":
            return whole.sort(key=self.ranked(whole[:], key, len(whole).bit_length()), reverse=reverse)
        if name in ("extend", "join"):
            given = [list(given[0])]
        self.spend(method_steps(whole, name, given))
        result = getattr(whole, name)(*given)
        if name == "format":
            return self.formatted(result)
        if name == "split":
            self.longest_piece = max([self.longest_piece, *map(len, result)])
        return result

    def builtin(self, name, *given, key=None, **named):
        function = deque if name == "deque" else getattr(builtins, name)
        match name, given:
            case "sorted", [items]:
                items = self.listed(items)
                return sorted(items, key=self.ranked(items, key, len(items).bit_length()), **named)
            case "min" | "max", _:
                items = self.listed(given[0]) if len(given) == 1 else given
                return function(items, key=self.ranked(items, key, int(len(given) == 1 or length(given[0]) > 0)))
            case "set" | "frozenset", [items]:
                return function(self.weighed(self.listed(items)))
            case "sum" | "any" | "all" | "list" | "tuple" | "deque", [items]:
                return function(self.listed(items))
            case "str", [value] if isinstance(value, COLLECTIONS) and not isinstance(value, str):
                return self.formatted(str(self.weighed(value)))
            case "print" | "str" | "int", _:
                self.spend(sum(map(weight, given)))
        return None if name == "print" else function(*given)

    def listed(self, items):
        if isinstance(items, range):  # It may be too long to make.
            self.spend(len(items[:self.limit]))
            return list(items)
        return self.made(list(items))

    def subscript(self, whole):
        return Subscript(self, whole)


class Subscript:
    def __init__(self, meter, whole):
        self.meter, self.whole = meter, whole

    def reach(self, key):
        if isinstance(self.whole, dict):
            self.meter.spend(weight(key))
        elif isinstance(self.whole, deque):
            self.meter.spend(shift(self.whole, key))

    def __getitem__(self, key):
        self.reach(key)
        return self.meter.made(self.whole[key]) if isinstance(key, slice) else self.whole[key]

    def __setitem__(self, key, value):
        self.reach(key)
        self.whole[key] = value

    def __delitem__(self, key):
        self.meter.spend(method_steps(self.whole, "pop", [key]))
        del self.whole[key]


def ask(name, *arguments, keywords=()):
    """Writes a call to the meter. An argument that isn't code is a constant."""
    parts = [part if isinstance(part, ast.AST) else ast.Constant(part) for part in arguments]
    return ast.Call(ast.Attribute(ast.Name("meter", ast.Load()), name, ast.Load()), parts, list(keywords))


class Metered(ast.NodeTransformer):
    """Makes the code do its operations through the meter."""

    def visit(self, node):
        if isinstance(node, ast.arg):  # Annotations are left as they are.
            return node
        if isinstance(node, ast.AugAssign):
            return self.update(node)
        self.generic_visit(node)
        if isinstance(node, ast.FunctionDef) and node.decorator_list:
            node.decorator_list.insert(0, ask("hashing").func)
        match node:
            case ast.For() | ast.While() | ast.FunctionDef():
                node.body.insert(0, ast.Expr(ask("spend", 1)))
            case ast.comprehension():
                node.ifs.insert(0, ask("spend", 1))
            case ast.BinOp(left, sign, right) | ast.Compare(left, [sign], [right]) if type(sign) in OPERATORS:
                return ask("operate", OPERATORS[type(sign)], left, right)
            case ast.Compare(left, [ast.In()], [right]):
                return ask("contains", left, right)
            case ast.Compare(left, [ast.NotIn()], [right]):
                return ast.UnaryOp(ast.Not(), ask("contains", left, right))
            case ast.Subscript():
                node.value = ask("subscript", node.value)
            case ast.JoinedStr():
                return ask("formatted", node)
            case ast.Set():
                node.elts = [ask("weighed", item) for item in node.elts]
            case ast.Dict():
                node.keys = [ask("weighed", key) for key in node.keys]
            case ast.SetComp():
                node.elt = ask("weighed", node.elt)
            case ast.DictComp():
                node.key = ask("weighed", node.key)
            case ast.Call(ast.Attribute(whole, name), arguments, keywords) if getattr(whole, "id", "") not in MODULES:
                return ask("method", whole, name, *arguments, keywords=keywords)
            case ast.Call(ast.Name(name), arguments, keywords) if name == "deque" or hasattr(builtins, name):
                return ask("builtin", name, *arguments, keywords=keywords)
        return node

    def update(self, node):
        """Writes out an operator such as `+=`, and still works out its target only once."""
        place, start = ast.unparse(node.target), ""
        if isinstance(node.target, ast.Subscript):
            start = f"_whole, _key = {ast.unparse(node.target.value)}, {ast.unparse(node.target.slice)}\n"
            place = "_whole[_key]"
        lines = self.visit(ast.parse(f"{start}{place} = {place}")).body
        lines[-1].value = ask("operate", "i" + OPERATORS[type(node.op)], lines[-1].value, self.visit(node.value))
        return lines


def prepare(source):
    tree = ast.fix_missing_locations(Metered().visit(ast.parse(source)))
    return compile(tree, "student", "exec", __future__.annotations.compiler_flag)


def load(code, meter):
    scope = {"meter": meter, **MODULES}
    exec(code, scope)
    return scope


def run(code, name, arguments, limit):
    """Returns the meter of one run, which may have been stopped, or have ended with an exception."""
    meter = Meter(limit)
    function = load(code, meter)[name]
    try:
        function(*arguments)
    except (Stopped, LookupError, ValueError, RecursionError, OverflowError):
        pass
    return meter
