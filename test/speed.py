#!/usr/bin/env python3
# No demo has more to store than one of photographs, so none of that size should take much longer.
# Comparing processor times lets this pass on a slow or busy machine.
from demos import bars, costs, noise, plain, texture

size = (12, 7680, 270)
photographs = costs(*size, plain, noise)


def check(background, decorate):
    for command, cost in costs(*size, background, decorate).items():
        ratio = cost.processor_seconds / photographs[command].processor_seconds
        case = f"{command} of {decorate.__name__} on {background.__name__}"
        assert ratio < 5, f"{case} took {ratio:.0f} times as long as with photographs"


check(texture, bars)
