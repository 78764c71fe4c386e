"""What the scripts share for writing functions, and for reporting on their answers."""


def indented(lines):
    return ["    " + line for line in lines]


def report_wrong(wrong, sources, correction):
    """Prints each function that's named in `wrong`, and what `correction` says of it. Returns whether there are any."""
    for name in wrong:
        print(sources[name], correction(name), "", sep="\n")
    print(f"{len(wrong)} of {len(sources)} are wrong")
    return len(wrong) > 0
