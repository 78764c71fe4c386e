"""Simple questions about the nodes of Python's ast."""
import ast

from stet import Kind

MAX_INTEGER = 1 << 40  # Leaves room for arithmetic in 64 bits.

DISPLAYS = {ast.List: Kind.list, ast.Tuple: Kind.tuple, ast.Set: Kind.set}
COMPREHENSIONS = {
    ast.ListComp: Kind.list, ast.GeneratorExp: Kind.list, ast.SetComp: Kind.set, ast.DictComp: Kind.dict,
}
DEFINITIONS = (ast.FunctionDef, ast.AsyncFunctionDef)
SCOPES = (*DEFINITIONS, ast.ClassDef, ast.Lambda, *COMPREHENSIONS)


def own_nodes(body):
    """Yields the nodes of one scope in order, without entering the scopes inside it."""
    pending = list(reversed(body))
    while pending:
        node = pending.pop()
        yield node
        if not isinstance(node, SCOPES):
            pending.extend(reversed(list(ast.iter_child_nodes(node))))


def is_fixed(node):
    """Whether it's made only of literals that nothing can change."""
    fixed = (ast.Constant, ast.BinOp, ast.UnaryOp, ast.Tuple, ast.operator, ast.unaryop, ast.Load)
    return all(isinstance(part, fixed) for part in ast.walk(node))


def is_none(node):
    return isinstance(node, ast.Constant) and node.value is None


def is_type(node):
    """Whether it only names types, as `list[int] | None` does, and so takes no work."""
    plain = (ast.Name, ast.Attribute, ast.Subscript, ast.Tuple, ast.List, ast.Constant, ast.BinOp, ast.BitOr,
             ast.UnaryOp, ast.USub, ast.Load)
    return all(isinstance(part, plain) for part in ast.walk(node))


def parameters_of(node):
    """Returns each named parameter of a definition, with its default or None."""
    positional = node.args.posonlyargs + node.args.args
    defaults = [None] * (len(positional) - len(node.args.defaults)) + node.args.defaults + node.args.kw_defaults
    return list(zip(positional + node.args.kwonlyargs, defaults))


def arguments_of(node):
    return node.args + [keyword.value for keyword in node.keywords] if isinstance(node, ast.Call) else []


def assignments(node):
    """Yields each name that a statement assigns to, with the expression that it gets."""
    if not isinstance(node, (ast.Assign, ast.AnnAssign)) or not node.value:
        return
    pairs = [(target, node.value) for target in getattr(node, "targets", None) or [node.target]]
    for pair in pairs:
        match pair:
            case ast.Name(name), value:
                yield name, value
            case ast.Tuple(targets), ast.Tuple(values):
                pairs += zip(targets, values)


def bindings(body):
    """Yields each name that a scope binds, with its definition, what it imports, or None."""
    for node in own_nodes(body):
        match node:
            case ast.FunctionDef(name) | ast.AsyncFunctionDef(name):
                yield name, node
            case ast.Import(names):
                yield from ((alias.asname or alias.name.split(".")[0], alias.name) for alias in names)
            case ast.ImportFrom(module, names, level):
                yield from ((alias.asname or alias.name, f"{'.' * level}{module}.{alias.name}") for alias in names)
            case ast.Name(name, ast.Store() | ast.Del()) | ast.ClassDef(name):
                yield name, None
            case ast.ExceptHandler(name=str(name)) | ast.MatchAs(name=str(name)) | ast.MatchStar(str(name)):
                yield name, None
