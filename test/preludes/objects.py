# Compares emitted code with the one expression that it stands for, for test/real_objects.stet.

START = compile('''
xs, ys, tags, more, n = [1], [1], {1}, {1, 2}, 2

def f(*positional, **named):
    return positional, named

def grow():
    xs.append(2)
    tags.update({2, 3})
''', "start", "exec")


def outcome(code):
    names = {}
    exec(START, names)
    try:
        exec(code, names)
    except (SyntaxError, TypeError, ValueError) as error:
        return type(error).__name__
    return repr([names[name] for name in ("result", "xs", "tags")])


def check(expression, emitted):
    expected = outcome("result = " + expression)
    if expected == "SyntaxError" or outcome(emitted) != expected:
        print(expression)


