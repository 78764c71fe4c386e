// The part of Python that the analysis understands. syntax.py builds it with Python's ast module,
// resolves each name, and marks anything else as unsupported.

pub data Module {
  lines: List<Text>,
  functions: List<Function>,
  constants: List<Form>,
  dicts: List<(Variable, Expression)>,  // What each lasting dict starts as.
  // The whole-number keys that each dict is written with, in rising order, by its expression's id.
  // A lasting dict has none if any code in the file could remove an entry.
  starting_keys: Map<Int, List<Int>>,
}

pub fn Module.source(self, function: Size) -> Text {
  definition = @functions[function]
  @lines[definition.line - 1..definition.last_line].join("\n")
}

pub data Function {
  name: Text,
  line: Int,
  last_line: Int,
  is_nested: Bool,
  cache: Cache?,
  parameters: List<Parameter>,
  body: List<Statement>,
}

// A `@cache` or an `@lru_cache`, as the student wrote it.
pub data Cache { text: Text, keeps_all: Bool }

pub data Parameter {
  variable: Variable,
  default: Expression?,
  annotated: List<(List<Part>, Declared)>,  // What its annotation says of it and of its items.
  default_shows: Declared?,  // What its default, or what replaces None, is written as.
  default_keys: List<Int>,  // The starting keys of that, if it's a dict.
  // The kind of its items, then of theirs, until they're small. It's none where there's no one
  // kind.
  default_holds: List<Kind?>,
  is_reassigned: Bool,
}

// Any other class, such as a Counter or the student's own, has costs that aren't known. A `number`
// can't be anything else, while `float` only says that it may be one.
pub type Declared = collection(Kind) | number | float(may_be_int: Bool) | other_class

// Leads from a collection to what it holds. A dict's items are its values.
pub type Part = item | key

pub table Kind | noun: Str {
  list         | "list"
  tuple        | "tuple"
  text         | "string"
  set          | "set"
  dict         | "dict"
  deque        | "deque"
  range        | "range"
}

// Each function, comprehension and lambda has a scope of its own.
pub data Variable { scope: Int, name: Text }

// `code` is its first line, without any other statement that shares the line.
pub data Statement { id: Int, line: Int, code: Text, action: Action }

pub type Action =
  | evaluate(Expression)
  | assign(targets: List<Expression>, value: Expression)
  | update(target: Expression, operator: Operator, value: Expression)
  | branch(condition: Expression, yes: List<Statement>, no: List<Statement>)
  | repeat(Loop)
  | give(Expression)
  | throw(List<Expression>)
  | break_loop
  | continue_loop
  | unsupported(Text)

pub data Loop { header: Header, body: List<Statement>, otherwise: List<Statement> }

pub type Header = for_each(target: Expression, source: Expression) | while_true(Expression)

// `id` is different for each expression and statement in a file, and `text` is how the student
// wrote it.
pub data Expression { id: Int, line: Int, text: Text, form: Form }

pub type Form =
  | integer(Int)    // True and False are 1 and 0.
  | other_constant  // None, a float or a huge integer
  | string(Size)
  | template(List<Expression>)
  | conversion(Conversion)
  | variable(Variable)
  | constant(Size)                         // One of the module's, if it's more than a literal.
  | lasting_dict(Variable, refusal: Text)  // A default or the file's. It's only followed as a memo.
  | binary(Operator, Expression, Expression)
  | comparison(Relation, Expression, Expression)
  | both(Expression, Expression)
  | either(Expression, Expression)
  | opposite(Expression)
  | holding(held: List<(Variable, Expression)>, test: Expression)  // They're only set for the test.
  | choice(condition: Expression, yes: Expression, no: Expression)
  | display(Kind, List<Expression>)  // A dict's items are tuples of a key and a value.
  | comprehension(Comprehension)
  | index(Expression, Expression)
  | slice(Slice)
  | call(function: Size, arguments: Arguments)
  | builtin(Text, Arguments)
  | method(Expression, Text, Arguments)
  | key_function(Variable, Expression)
  | unsupported(Text)

// A field of an f-string with `!s`, `!r` or `!a`, which can make a string several times as long.
pub data Conversion { value: Expression }

// It's written out as the loop that fills `collected`.
pub data Comprehension { collected: Variable, body: List<Statement>, is_lazy: Bool }

pub data Slice { whole: Expression, start: Expression?, stop: Expression?, step: Expression? }

pub data Arguments { positional: List<Expression>, named: List<(Text, Expression)> }

pub table Operator | sign: Str {
  add              | "+"
  subtract         | "-"
  multiply         | "*"
  divide           | "/"
  floor_divide     | "//"
  remainder        | "%"
  power            | "**"
  shift_left       | "<<"
  shift_right      | ">>"
  bit_and          | "&"
  bit_or           | "|"
  bit_xor          | "^"
}

// `!=`, `not in` and `is not` are the opposites of these.
pub type Relation = less | at_most | greater | at_least | equal | member | same

pub data NotPython { line: Int?, message: Text }

pub port Parser {
  parse(source: [u8]) readonly -> Module fails NotPython
}
