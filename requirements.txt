# The parser uses only Python's standard library.
