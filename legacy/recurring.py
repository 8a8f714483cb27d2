"""The repeating date calculator that is being replaced.

It finds each date from the previous one, so a day that a short month cuts off is lost for good:
January 31 is followed by February 28, and then by March 28. Don't mend that here. Frozen schedules
keep these dates, and the changeover relies on them to know what customers have already had.
"""

import calendar
from datetime import date, timedelta

FRIDAY = 4


def add_months(day, months):
    """Returns the same day of a later month, or that month's last day if it's too short."""
    year, month_from_zero = divmod(day.year * 12 + day.month - 1 + months, 12)
    month = month_from_zero + 1
    return date(year, month, min(day.day, calendar.monthrange(year, month)[1]))


def move_off_weekend(day):
    """Moves a weekend day to Monday, or back to Friday if Monday is in the next month."""
    if day.weekday() <= FRIDAY:
        return day
    monday = day + timedelta(days=7 - day.weekday())
    if monday.month == day.month:
        return monday
    return day - timedelta(days=day.weekday() - FRIDAY)


def occurrences(first, every_months):
    """Yields the dates of a service that is first due on `first`."""
    due = first
    while True:
        yield move_off_weekend(due)
        due = add_months(due, every_months)
