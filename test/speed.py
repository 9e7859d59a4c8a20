#!/usr/bin/env python3
# No demo has more to store than one of photographs, so none of that size should take much longer.
# Comparing processor times lets this pass on a slow or busy machine.
from demos import bars, costs, noise, plain, texture

size = (8, 7680, 270)
photographs = costs(*size, plain, noise)


def check(background, decorate):
    for command, cost in costs(*size, background, decorate).items():
        ratio = cost.processor_seconds / photographs[command].processor_seconds
        case = f"{command} of {decorate.__name__} on {background.__name__}"
        assert ratio < 5, f"{case} took {ratio:.0f} times as long as with photographs"


def specks(rng, page):
    for _ in range(10_000):
        x, y = rng.randrange(page.width), rng.randrange(page.height)
        page.fill(x, y, x + 1, y + 1)


def hatching(rng, page):
    gap = rng.randrange(34, 100)
    for y in range(page.height):
        for x in range(y % gap, page.width, gap):
            page.fill(x, y, x + 1, y + 1)


def boxes(rng, page):
    for _ in range(300):
        x, y = rng.randrange(page.width), rng.randrange(page.height)
        page.fill(x, y, x + (1 << rng.randrange(6)), y + (1 << rng.randrange(9)))


for background in [plain, texture]:
    for decorate in [bars, specks, hatching, boxes]:
        check(background, decorate)
