# Compares how Python parses two expressions, for test/real_precedence.stet.

import ast


class NestToTheLeft(ast.NodeTransformer):
    """Python parses `a or b or c` as one node, though it means `(a or b) or c`."""

    def visit_BoolOp(self, node):
        self.generic_visit(node)
        nested, *rest = node.values
        for value in rest:
            nested = ast.BoolOp(node.op, [nested, value])
        return nested


def parsed(text):
    return ast.dump(NestToTheLeft().visit(ast.parse(text)))


def check(emitted, bracketed):
    expected = parsed(bracketed)
    try:
        if parsed(emitted) != expected:
            print(emitted)
    except SyntaxError:
        print(emitted)


