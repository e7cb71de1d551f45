#!/usr/bin/env python3
"""A run's mean and RMS match Python's exact fractions, for numbers of any size."""
import decimal
import random
from fractions import Fraction

from harness import MAX_NUMBER, Monitor, fields, run_tests


def three_decimals(square):
    """Returns the square root of a fraction, with halves rounded up."""
    with decimal.localcontext(decimal.Context(prec=300, rounding=decimal.ROUND_HALF_UP)):
        root = (decimal.Decimal(square.numerator) / square.denominator).sqrt()
        return str(root.quantize(decimal.Decimal("0.001")))


def test_mean_and_rms_of_any_size():
    draw = random.Random(1)

    def number():
        small = draw.getrandbits(draw.choice([2, 10, 40, 63]))
        return draw.choice([small, MAX_NUMBER - small])

    with Monitor() as monitor:
        for _ in range(200):
            lines, buckets = ["begin r"], []
            for sequence in range(draw.randrange(1, 6)):
                width, size = max(number(), 1), draw.randrange(1, 5)
                counts = {number() // width * width: number() // size or 1 for _ in range(size)}
                listed = " ".join(f"{edge}:{count}" for edge, count in counts.items())
                lines.append(f"a {sequence} {width} {listed}")
                buckets += [(Fraction(edge + min(edge + width - 1, MAX_NUMBER), 2), count)
                            for edge, count in counts.items()]

            result = fields(monitor.ask_all(lines + ["forget a", "end r"])[-1])
            periods = sum(count for _, count in buckets)
            mean = sum(middle * count for middle, count in buckets) / periods
            variance = sum((middle - mean)**2 * count for middle, count in buckets) / periods
            assert result["periods"] == str(periods), (lines, result)
            assert result["mean"] == three_decimals(mean**2), (lines, result)
            assert result["rms"] == three_decimals(variance), (lines, result)


run_tests(test_mean_and_rms_of_any_size)
