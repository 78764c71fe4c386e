# The parser uses only Python's standard library.
# files: src/parsing
