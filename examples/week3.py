def has_duplicate(xs):
    for i in range(len(xs)):
        if xs[i] in xs[:i]:
            return True
    return False


def power(x, n):
    if n == 0:
        return 1
    if n % 2 == 0:
        return power(x, n // 2) * power(x, n // 2)
    return x * power(x, n // 2) * power(x, n // 2)


def collatz(n):
    while n > 1:
        n = n // 2 if n % 2 == 0 else 3 * n + 1
