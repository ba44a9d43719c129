// Compares the values of two expressions on small numbers, for test/real_precedence.stet.

#include <setjmp.h>
#include <signal.h>
#include <stdio.h>

#define EXPRESSION(name, value) static int name(int a, int b, int c) { return value; }
#define DIVIDED_BY_ZERO -999

typedef int Expression(int, int, int);

static sigjmp_buf handler;

static void trap(int number) { siglongjmp(handler, 1); }

static int evaluate(Expression expression, int input) {
    signal(SIGFPE, trap);
    if (sigsetjmp(handler, 1)) return DIVIDED_BY_ZERO;
    return expression(input % 5, input / 5 % 5, input / 25);
}

static void check(const char *text, Expression emitted, Expression bracketed) {
    for (int input = 0; input < 125; input++) {
        if (evaluate(emitted, input) != evaluate(bracketed, input)) {
            puts(text);
            return;
        }
    }
}

