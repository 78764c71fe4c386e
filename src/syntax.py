"""Reads a student's file with ast, and translates it to the tree in syntax.stet. It never runs it."""
from __future__ import annotations

import ast
import re
import string
import warnings
from importlib.util import decode_source

from parsing.defaults import Defaults
from parsing.dicts import LastingDicts, whole_keys
from parsing.kinds import annotated, type_name
from parsing.nodes import (COMPREHENSIONS, DEFINITIONS, DISPLAYS, MAX_INTEGER, arguments_of, bindings, is_fixed, is_type,
                           own_nodes)
from parsing.scopes import FileDict, Outline, Scope, is_plain_dict
from stet import (Action, Arguments, Cache, Comprehension, Conversion, Expression, Form, Function, Header, Kind, Loop,
                  Module, NotPython, Operator, Parameter, Relation, Slice, Statement, Variable)

MAX_DEPTH = 100  # Deeper code would overflow Python's stack here.
MAX_HEIGHT = 256  # Stet refuses a value whose records, cases and tuples nest any deeper.
MAX_QUOTE = 60
TOO_HIGH = "code that's nested this deeply isn't supported"

STARRED_WIDTH = re.compile(r"%[-+ #0-9.]*\*[0-9.*]*[a-zA-Z]")
POSITIONAL_FIELD = re.compile(r"\d*($|[.\[])")

OPERATORS = {
    ast.Add: Operator.add, ast.Sub: Operator.subtract, ast.Mult: Operator.multiply,
    ast.Div: Operator.divide, ast.FloorDiv: Operator.floor_divide, ast.Mod: Operator.remainder,
    ast.Pow: Operator.power, ast.LShift: Operator.shift_left, ast.RShift: Operator.shift_right,
    ast.BitAnd: Operator.bit_and, ast.BitOr: Operator.bit_or, ast.BitXor: Operator.bit_xor,
}
RELATIONS = {
    ast.Lt: Relation.less, ast.LtE: Relation.at_most, ast.Gt: Relation.greater,
    ast.GtE: Relation.at_least, ast.Eq: Relation.equal, ast.In: Relation.member, ast.Is: Relation.same,
}
OPPOSITES = {ast.NotEq: Relation.equal, ast.NotIn: Relation.member, ast.IsNot: Relation.same}
DESCRIPTIONS = {
    ast.Try: "`try`", ast.TryStar: "`try`", ast.With: "`with`", ast.Match: "`match`",
    ast.ClassDef: "a class", ast.Global: "`global`", ast.Nonlocal: "`nonlocal`", ast.Yield: "`yield`",
    ast.YieldFrom: "`yield`", ast.Attribute: "an attribute", ast.Starred: "unpacking with `*`",
    ast.NamedExpr: "`:=`", ast.Lambda: "a lambda that isn't a `key=`",
}


class Unsupported(Exception):
    pass


def refuse(what):
    raise Unsupported(f"{what} isn't supported")


def has_computed_width(text):
    """Whether it's a format such as "%*d" or "{:{}}", which writes as many characters as an argument says."""
    if STARRED_WIDTH.search(text):
        return True
    try:
        return any(spec and "{" in spec and POSITIONAL_FIELD.match(field)
                   for _, field, spec, _ in string.Formatter().parse(text))
    except ValueError:  # `format` would stop there too.
        return False


def signature_work(node):
    """Returns the defaults, options and annotations that take work each time that a `def` runs."""
    options = [option for decorator in node.decorator_list for option in arguments_of(decorator)]
    defaults = filter(None, options + node.args.defaults + node.args.kw_defaults)
    annotations = [part.annotation for part in ast.iter_child_nodes(node.args) if isinstance(part, ast.arg)]
    return ([default for default in defaults if not is_fixed(default)]
            + [annotation for annotation in filter(None, [*annotations, node.returns]) if not is_type(annotation)])


def has_call(node):
    calls = (part for part in ast.walk(node) if isinstance(part, ast.Call))
    return any(getattr(call.func, "id", None) != "len" for call in calls)


def has_chain(node):
    return any(isinstance(part, ast.Compare) and len(part.ops) > 1 for part in ast.walk(node))


def height(translated):
    """Returns how deeply the records, cases and tuples nest in a piece of the tree."""
    level, count = [translated], 0
    while level:
        below, count = [], count + 1
        for whole in level:
            for field in whole if isinstance(whole, tuple) else map(whole.__getattribute__, whole.__match_args__):
                if isinstance(field, list):
                    below += field
                elif isinstance(field, (tuple, Action, Form, Header)) and not isinstance(field, str):
                    below.append(field)
        level = below
    return count


def within_height(statement):
    if height(statement) <= MAX_HEIGHT:
        return statement
    return statement._replace(action=Action.unsupported(TOO_HIGH))


class Translator:
    def __init__(self, outline, lines):
        self.outline, self.ids = outline, outline.ids
        self.lines = [line.encode() for line in lines]  # ast counts columns in bytes.
        self.lasting = LastingDicts(outline)
        self.defaults = Defaults(outline, self.lasting)
        self.constants = []
        self.constant_forms = {}  # What each constant's name is translated to.
        self.dicts = {}  # The variable and the translation of each dict that outlives a call.
        self.starting_keys = {}  # The whole-number keys of each dict that's written with some, by its id.
        self.depth = 0

    def parameter(self, definition, node, default, reading):
        variable, scope = Variable(definition.scope_id, node.arg), definition.scope
        declared = annotated(node.annotation, lambda part: type_name(part, scope.outer.names, self.outline.classes))
        return Parameter(variable, default and self.expression(default, scope, self.default), list(declared),
                         reading.shows, reading.keys, reading.holds, variable in self.outline.assigned)

    def function(self, definition):
        node, scope = definition.node, definition.scope
        parameters = [self.parameter(definition, *each) for each in self.defaults.read(definition)]
        refusals = [self.statement(part, Action.unsupported(f"{what} isn't supported"))
                    for part, what in self.refusals(node)]
        return Function(definition.name, node.lineno, node.end_lineno, definition.is_nested, self.cache(definition), parameters,
                        refusals[:1] or list(map(within_height, self.block(node.body, scope))))

    def other_decorators(self, node):
        return self.outline.definitions[node].other_decorators()

    def cache(self, definition):
        if definition.keeps_all is not None:
            return Cache(f"@{self.quote(definition.node.decorator_list[0])}", definition.keeps_all)

    def refusals(self, node):
        """Yields what changes the meaning of a whole function, even on a line that never runs."""
        yield from ((decorator, "a decorator") for decorator in self.other_decorators(node))
        if isinstance(node, ast.AsyncFunctionDef):
            yield node, "`async`"
        if node.args.vararg or node.args.kwarg:
            yield node, "a parameter with `*`"
        for part in own_nodes(node.body):
            if isinstance(part, (ast.Global, ast.Nonlocal, ast.Yield, ast.YieldFrom)):
                yield part, DESCRIPTIONS[type(part)]

    def default(self, node, scope):
        if is_fixed(node):
            return self.form(node, scope)
        refusal = f"the default `{self.quote(node)}` isn't supported"
        if isinstance(node, ast.Name) and isinstance(meaning := scope.outer.find(node.id), FileDict):
            return self.lasting_dict(meaning.value, node.id, scope.file(), refusal)
        if is_plain_dict(node, scope.outer):
            return self.lasting_dict(node, "the default", scope.outer, refusal)
        raise Unsupported(refusal)

    def lasting_dict(self, node, name, scope, refusal):
        if node not in self.dicts:
            variable = Variable(next(self.ids), name)
            depth, self.depth = self.depth, 0
            is_empty = isinstance(node, ast.Call) and not arguments_of(node)
            start = self.made(node, Form.display(Kind.dict, [])) if is_empty else self.expression(node, scope)
            self.depth = depth
            if height(start) > MAX_HEIGHT:
                start = self.made(node, Form.unsupported(TOO_HIGH))
            if not self.lasting.sure_keys(node):
                self.starting_keys.pop(start.id, None)
            self.dicts[node] = variable, start
        return Form.lasting_dict(self.dicts[node][0], refusal)

    def quote(self, node):
        lines = self.lines[node.lineno - 1:node.end_lineno]
        end = node.end_col_offset if len(lines) == 1 else None
        text = lines[0][node.col_offset:end][:4 * MAX_QUOTE].decode(errors="ignore")
        return text if len(lines) == 1 and len(text) <= MAX_QUOTE else text[:MAX_QUOTE].rstrip() + "..."

    def statement(self, node, action):
        first = node.body[0] if isinstance(node, (ast.If, ast.For, ast.While)) else None
        if first and first.lineno == node.lineno:
            end = first.col_offset
        else:
            end = node.end_col_offset if node.end_lineno == node.lineno else None
        code = self.lines[node.lineno - 1][node.col_offset:end].decode().strip()
        return Statement(next(self.ids), node.lineno, code, action)

    def nested(self, translate, node, scope, unsupported):
        self.depth += 1
        try:
            return translate(node, scope) if self.depth < MAX_DEPTH else refuse("code that's nested this deeply")
        except Unsupported as reason:
            return unsupported(str(reason))
        finally:
            self.depth -= 1

    def block(self, body, scope):
        def is_inert(node):
            return (isinstance(node, (ast.Pass, ast.Import, ast.ImportFrom))
                    or isinstance(node, ast.AnnAssign) and not node.value
                    or isinstance(node, ast.Expr) and isinstance(node.value, ast.Constant)
                    or isinstance(node, DEFINITIONS) and not self.other_decorators(node) and not signature_work(node))

        return [self.statement(node, self.nested(self.action, node, scope, Action.unsupported))
                for node in body if not is_inert(node)]

    def action(self, node, scope):
        def value(part):
            return self.expression(part, scope)

        def loop(header):
            return Action.repeat(Loop(header, self.block(node.body, scope), self.block(node.orelse, scope)))

        match node:
            case ast.Expr(inner):
                return Action.evaluate(value(inner))
            case ast.Assign(targets, inner):
                return Action.assign([value(target) for target in targets], value(inner))
            case ast.AnnAssign(target, _, inner):
                return Action.assign([value(target)], value(inner))
            case ast.AugAssign(target, operator, inner) if type(operator) in OPERATORS:
                return Action.update(value(target), OPERATORS[type(operator)], value(inner))
            case ast.If(test, body, orelse):
                return Action.branch(value(test), self.block(body, scope), self.block(orelse, scope))
            case ast.Assert(test, message):
                throw = Action.throw([value(message)] if message else [])
                return Action.branch(value(test), [], [self.statement(node, throw)])
            case ast.For(target, source):
                return loop(Header.for_each(value(target), value(source)))
            case ast.While(test):
                return loop(Header.while_true(value(test)))
            case ast.Return(ast.Name(name)) if scope.names.get(name) in self.outline.instances:
                return Action.give(self.made(node, Form.other_constant))
            case ast.Return(inner):
                return Action.give(value(inner) if inner else self.made(node, Form.other_constant))
            case ast.Raise(ast.Name(), None):
                return Action.throw([])
            case ast.Raise(ast.Call(ast.Name(name), arguments, []), None) if scope.find(name) == name:
                return Action.throw([value(argument) for argument in arguments])
            case ast.Delete([ast.Subscript(whole, key)]):
                return Action.evaluate(self.made(node, Form.method(value(whole), "pop", Arguments([value(key)], []))))
            case ast.FunctionDef() if not self.other_decorators(node):
                return Action.evaluate(self.made(node, Form.display(Kind.tuple, list(map(value, signature_work(node))))))
            case ast.Break():
                return Action.break_loop
            case ast.Continue():
                return Action.continue_loop
        refuse(DESCRIPTIONS.get(type(node), "this kind of statement"))

    def made(self, node, form):
        return Expression(next(self.ids), node.lineno, self.quote(node), form)

    def expression(self, node, scope, translate=None):
        expression = self.made(node, self.nested(translate or self.form, node, scope, Form.unsupported))
        if keys := whole_keys(node):
            self.starting_keys[expression.id] = keys
        return expression

    def form(self, node, scope):
        def value(part):
            return part and self.expression(part, scope)

        match node:
            case ast.Constant(int(number)) if abs(number) <= MAX_INTEGER:
                return Form.integer(int(number))
            case ast.Constant(str(text) | bytes(text)) if has_computed_width(str(text)):
                refuse("a format that takes its width from an argument")
            case ast.Constant(str(text) | bytes(text)):
                return Form.string(len(text))
            case ast.Constant():
                return Form.other_constant
            case ast.JoinedStr(parts):
                return Form.template([value(part) for part in parts])
            case ast.FormattedValue(inner, conversion, None | ast.JoinedStr([ast.Constant()])):
                return self.form(inner, scope) if conversion < 0 else Form.conversion(Conversion(value(inner)))
            case ast.Name(name):
                return self.name(name, scope)
            case ast.Attribute(ast.Name(name), "inf" | "pi" | "e") if scope.find(name) == "math":
                return Form.other_constant
            case ast.BinOp(base, ast.Pow(), ast.Constant(0.5)):
                return Form.builtin("math.sqrt", Arguments([value(base)], []))
            case ast.BinOp(left, operator, right) if type(operator) in OPERATORS:
                return Form.binary(OPERATORS[type(operator)], value(left), value(right))
            case ast.UnaryOp(ast.Not(), operand):
                return Form.opposite(value(operand))
            case ast.UnaryOp(operator, operand):
                start = self.made(node, Form.integer(-1 if isinstance(operator, ast.Invert) else 0))
                sign = Operator.add if isinstance(operator, ast.UAdd) else Operator.subtract
                return Form.binary(sign, start, value(operand))
            case ast.BoolOp(operator, [first, *rest]):
                second = rest[0] if len(rest) == 1 else ast.copy_location(ast.BoolOp(operator, rest), node)
                return (Form.both if isinstance(operator, ast.And) else Form.either)(value(first), value(second))
            case ast.Compare(ast.Name() as left, [ast.In()], [ast.Tuple([a, b]) | ast.List([a, b])]) if is_fixed(a) and is_fixed(b):
                # As two equations, a base case such as `n in (0, 1)` says something about n.
                return Form.either(*(value(ast.copy_location(ast.Compare(left, [ast.Eq()], [item]), node)) for item in (a, b)))
            case ast.Compare(left, [operator], [right]) if type(operator) in RELATIONS:
                return Form.comparison(RELATIONS[type(operator)], value(left), value(right))
            case ast.Compare(left, [operator], [right]):
                return Form.opposite(self.made(node, Form.comparison(OPPOSITES[type(operator)], value(left), value(right))))
            case ast.Compare(left, [operator, *operators], [middle, *rest]) if not has_call(middle):
                if has_chain(middle):
                    return self.outer_chain(node, scope)
                halves = ast.Compare(left, [operator], [middle]), ast.Compare(middle, operators, rest)
                return Form.both(*(value(ast.copy_location(half, node)) for half in halves))
            case ast.IfExp(test, body, orelse):
                return Form.choice(value(test), value(body), value(orelse))
            case ast.List(items) | ast.Tuple(items) | ast.Set(items):
                return Form.display(DISPLAYS[type(node)], [value(item) for item in items])
            case ast.Dict(keys, values) if None not in keys:
                pairs = [Form.display(Kind.tuple, [value(key), value(item)]) for key, item in zip(keys, values)]
                return Form.display(Kind.dict, [self.made(node, pair) for pair in pairs])
            case ast.ListComp() | ast.SetComp() | ast.DictComp() | ast.GeneratorExp():
                return self.comprehension(node, scope)
            case ast.Subscript(whole, ast.Slice(start, stop, step)):
                return Form.slice(Slice(value(whole), value(start), value(stop), value(step)))
            case ast.Subscript(whole, key):
                return Form.index(value(whole), value(key))
            case ast.Call():
                return self.call(node, scope)
        refuse(DESCRIPTIONS.get(type(node), f"`{self.quote(node)}`"))

    def name(self, name, scope):
        meaning = scope.find(name)
        if meaning in self.outline.instances:
            refuse(f"working on `{name}`, which may run the class's other methods,")
        if isinstance(meaning, Variable):
            return Form.variable(meaning)
        if isinstance(meaning, ast.expr):
            return self.constant(meaning, scope)
        refusal = f"`{name}` isn't a parameter, a local variable or a constant"
        if isinstance(meaning, FileDict):
            return self.lasting_dict(meaning.value, name, scope.file(), refusal)
        raise Unsupported(refusal)

    def constant(self, node, scope):
        """Translates a constant once, however often it's used."""
        if node not in self.constant_forms:
            depth, self.depth = self.depth, 0
            form = self.nested(self.form, node, scope, Form.unsupported)
            self.depth = depth
            if not isinstance(node, ast.Constant):
                self.constants.append(form)
                form = Form.constant(len(self.constants) - 1)
            self.constant_forms[node] = form
        return self.constant_forms[node]

    def outer_chain(self, node, scope):
        """Holds the first two operands in variables, since a middle that's written twice doubles at each level."""
        middle, *rest = node.comparators
        operands = {"the left": node.left, "the middle": middle}
        inner = self.inner_scope(operands, scope)
        held = [(inner.find(name), self.expression(operand, scope)) for name, operand in operands.items()]
        first, second = (ast.copy_location(ast.Name(name), operand) for name, operand in operands.items())
        chain = ast.copy_location(ast.Compare(first, node.ops, [second, *rest]), node)
        return Form.holding(held, self.expression(chain, inner))

    def call(self, node, scope):
        if any(keyword.arg is None for keyword in node.keywords):
            refuse("unpacking with `**`")

        def arguments(positional=node.args):
            named = [(keyword.arg, self.expression(keyword.value, scope, self.key if keyword.arg == "key" else None))
                     for keyword in node.keywords]
            return Arguments([self.expression(argument, scope) for argument in positional], named)

        match node.func:
            case ast.Name(name) if isinstance(definition := scope.find(name), DEFINITIONS):
                return Form.call(self.outline.definitions[definition].position, arguments())
            case ast.Name(name) if isinstance(builtin := scope.find(name), str):
                has_type = builtin == "isinstance" and all(map(is_type, node.args[1:]))
                return Form.builtin(builtin, arguments(node.args[:1] if has_type else node.args))
            case ast.Attribute(ast.Name(name), member) if isinstance(module := scope.find(name), str):
                return Form.builtin(f"{module}.{member}", arguments())
            case ast.Attribute(receiver, member):
                return Form.method(self.expression(receiver, scope), member, arguments())
        raise Unsupported(f"`{self.quote(node.func)}` isn't a function that's defined exactly once in this file")

    def inner_scope(self, names, outer):
        scope_id = next(self.ids)
        return Scope({name: Variable(scope_id, name) for name in names}, outer)

    def key(self, node, scope):
        """Translates the value of a `key=`, and writes a function's name as a lambda that calls it."""
        match node:
            case ast.Lambda(ast.arguments([], [parameter], None, [], [], None, []), body):
                name = parameter.arg
            case ast.Name(function) if not isinstance(scope.find(function), Variable):
                name = "the item"
                body = ast.copy_location(ast.Call(node, [ast.copy_location(ast.Name(name), node)], []), node)
            case _:
                return self.form(node, scope)
        inner = self.inner_scope([name], scope)
        return Form.key_function(inner.find(name), self.expression(body, inner))

    def comprehension(self, node, outer):
        if self.depth + sum(1 + len(clause.ifs) for clause in node.generators) >= MAX_DEPTH:
            refuse("code that's nested this deeply")
        targets = [name for clause in node.generators for name, _ in bindings([clause.target])]
        scope = self.inner_scope(["the result", *targets], outer)
        kind = COMPREHENSIONS[type(node)]

        def collected():
            return self.made(node, Form.variable(scope.find("the result")))._replace(text="the result")

        if kind == Kind.dict:
            place = self.made(node.key, Form.index(collected(), self.expression(node.key, scope)))
            action = Action.assign([place], self.expression(node.value, scope))
        else:
            item = Arguments([self.expression(node.elt, scope)], [])
            action = Action.evaluate(self.made(node.elt, Form.method(collected(), "add" if kind == Kind.set else "append", item)))
        for clause in reversed(node.generators):
            for test in reversed(clause.ifs):
                action = Action.branch(self.expression(test, scope), [self.statement(node, action)], [])
            source = self.expression(clause.iter, outer if clause is node.generators[0] else scope)
            header = Header.for_each(self.expression(clause.target, scope), source)
            action = Action.repeat(Loop(header, [self.statement(node, action)], []))
        start = Action.assign([collected()], self.made(node, Form.display(kind, [])))
        body = [self.statement(node, start), self.statement(node, action)]
        return Form.comprehension(Comprehension(scope.find("the result"), body, isinstance(node, ast.GeneratorExp)))


def with_finally_moved(tree):
    """Moves the body of each `finally` after its `try`. Python would compile it once for each way out."""
    def moved(statement):
        if not getattr(statement, "finalbody", None):
            return [statement]
        after, statement.finalbody = statement.finalbody, [ast.copy_location(ast.Pass(), statement)]
        return [statement, *after]

    for node in reversed(list(ast.walk(tree))):
        for _, field in ast.iter_fields(node):
            if isinstance(field, list):
                field[:] = [part for item in field for part in moved(item)]
    return tree


def parse(source: bytes) -> Module:
    try:
        text = decode_source(source)
        with warnings.catch_warnings(action="ignore"):
            tree = ast.parse(text)
            checked = with_finally_moved(ast.parse(text)) if "finally" in text else text
            compile(checked, "", "exec", dont_inherit=True)  # Finds what ast allows, such as a stray `break`.
    except SyntaxError as error:
        raise NotPython(error.lineno, error.msg) from None
    except (ValueError, LookupError) as error:
        raise NotPython(None, str(error)) from None
    except (RecursionError, MemoryError):
        raise NotPython(None, "it's nested too deeply for Python") from None

    lines = text.split("\n")
    outline = Outline(tree)
    translator = Translator(outline, lines)
    functions = list(map(translator.function, outline.definitions.values()))
    return Module(lines, functions, translator.constants, list(translator.dicts.values()), translator.starting_keys)
