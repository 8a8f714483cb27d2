"""The Python side of legacy.stet."""

from datetime import date
from itertools import islice


def occurrences(first: date, every_months: int, count: int) -> list[date]:
    # It's imported here so that, if it can't be loaded, only the commands that need it fail.
    try:
        import recurring
    except SystemExit as stop:  # Stet would take this for a crash.
        raise ImportError(f"it exited while loading: {stop}") from stop

    return list(islice(recurring.occurrences(first, every_months), count))
