// The functions of tests/support/model.stet, in C.

#include <setjmp.h>
#include <stdio.h>

#define log log_values  // The compiler has its own function of that name.

static long state, fuel, g, thrown;
static jmp_buf handler;

static long mix(long first, long second) { return (first + first + second) & 3; }

static long peek(long offset) { return (state + g + offset) & 3; }

static long check(long value) {
    if (((state + g + value) & 7) == 0) {
        thrown = value;
        longjmp(handler, 1);
    }
    return state & 1;
}

static long log(long first, long second, long third) {
    printf("%ld %ld %ld %ld ", first, second, third, g);
    state = (state * 5 + first + 1) & 15;
    g = (g + 1) & 3;
    return state & 3;
}

static long tick(void) { return --fuel > 0; }

static void run(long (*body)(long, long, long, long)) {
    state = 1, fuel = 12, g = 1;
    if (setjmp(handler) == 0) {
        long result = body(1, 0, 2, 3);
        printf("returned %ld %ld %ld\n", result, g, fuel);
    } else {
        printf("threw %ld %ld %ld\n", thrown, g, fuel);
    }
}

