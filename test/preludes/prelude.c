// The functions of tests/support/model.stet, in C.

#include <setjmp.h>
#include <stdio.h>

#define log log_values  // The compiler has its own function of that name.

static long state, fuel, g, thrown, cells[4];
static jmp_buf handler;

static long total(void) { return cells[0] + cells[1] + cells[2] + cells[3]; }

static long mix(long first, long second) { return (first + first + second) & 3; }

static long peek(long offset) { return (state + g + offset) & 3; }

static long check(long value) {
    if (((state + g + value) & 7) == 0) {
        thrown = value;
        longjmp(handler, 1);
    }
    return state & 1;
}

static long log(long first, long second, long third) {
    printf("%ld %ld %ld %ld %ld ", first, second, third, g, total());
    state = (state * 5 + first + 1) & 15;
    cells[g & 3] = state & 3;
    g = (g + 1) & 3;
    return state & 3;
}

static long load(long *variable) { return *variable; }

static long bump(long *variable) { return ++*variable & 1; }

static long tick(void) { return --fuel > 0; }

static void run(long (*body)(long, long, long, long)) {
    state = 1, fuel = 12, g = 1;
    cells[0] = 0, cells[1] = 1, cells[2] = 1, cells[3] = 2;
    if (setjmp(handler) == 0) {
        long result = body(1, 0, 2, 3);
        printf("returned %ld %ld %ld %ld\n", result, g, fuel, total());
    } else {
        printf("threw %ld %ld %ld %ld\n", thrown, g, fuel, total());
    }
}

