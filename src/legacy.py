"""The Python side of legacy.stet."""

from datetime import date
from itertools import islice

import recurring


def occurrences(first: date, every_months: int, count: int) -> list[date]:
    return list(islice(recurring.occurrences(first, every_months), count))
