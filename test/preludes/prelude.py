# The functions of tests/support/model.stet, in Python.


class Threw(Exception):
    pass


class Odd(Threw):
    pass


class Large(Threw):
    pass


class OddAndLarge(Odd, Large):
    pass


def error(value):
    if value >= 2:
        return OddAndLarge(value) if value & 1 else Large(value)
    return Odd(value) if value & 1 else Threw(value)


def number_in(caught):
    # Any other exception is a fault in the emitted code, such as an unbound variable.
    if not isinstance(caught, (Threw, ZeroDivisionError)):
        raise SystemExit(repr(caught))
    return caught.args[0] if isinstance(caught, Threw) else 0


def mix(first, second):
    return (first + first + second) & 3


def peek(offset):
    return (state + g + offset) & 3


def check(value):
    if (state + g + value) & 7 == 0:
        raise error(value)
    return state & 1


def log(first, second, third):
    global state, g
    print(int(first), int(second), int(third), int(g), sum(cells), end=" ")
    state = (state * 5 + first + 1) & 15
    cells[g & 3] = state & 3
    g = (g + 1) & 3
    return state & 3


def load(closure):
    return closure()


def bump(closure):
    closure.__closure__[0].cell_contents += 1
    return closure() & 1


def tick():
    global fuel
    fuel -= 1
    return fuel > 0


def run(body):
    global state, fuel, g, cells
    state, fuel, g, cells = 1, 12, 1, [0, 1, 1, 2]
    try:
        print("returned", int(body(1, 0, 2, 3)), int(g), fuel, sum(cells))
    except Threw as threw:
        print("threw", int(threw.args[0]), int(g), fuel, sum(cells))
    except ZeroDivisionError:
        print("threw", 0, int(g), fuel, sum(cells))


