"""The older usage meter. It stores one customer's grants, and records their usage.

It chooses the grant that pays by its kind, and never looks at which one expires first.
"""
import calendar
import copy
from collections import namedtuple
from datetime import timedelta

PAYING_ORDER = ["allowance", "rollover", "trial", "pack"]
ENTRIES_PER_PAGE = 32

# A grant with no features pays for any.
Grant = namedtuple("Grant", "name kind features last_day left rollover_cap")
Plan = namedtuple("Plan", "name units features rollover_cap")
Bill = namedtuple("Bill", "excess adjustment")


def end_of_month(day):
    return day.replace(day=calendar.monthrange(day.year, day.month)[1])


class Books:
    """The grants and the running totals at one point in the journal."""

    def __init__(self):
        self.grants = []  # In the order in which they pay.
        self.plans = []
        self.granted = self.used = self.expired = self.excess = self.earlier_excess = 0

    def copy(self):
        other = copy.copy(self)
        other.grants, other.plans = list(self.grants), list(self.plans)
        return other

    def expire(self, day):
        self.expired += sum(grant.left for grant in self.grants if grant.last_day < day)
        self.grants = [grant for grant in self.grants if grant.last_day >= day and grant.left]

    def add_grant(self, _day, grant):
        self.granted += grant.left
        self.grants.append(grant)
        self.grants.sort(key=lambda each: PAYING_ORDER.index(each.kind))

    def add_plan(self, day, plan):
        self.plans.append(plan)
        self.renew(day, plan)

    def renew(self, day, plan):
        last_day = end_of_month(day)
        self.add_grant(day, Grant(plan.name, "allowance", plan.features, last_day, plan.units, plan.rollover_cap))

    def draw(self, _day, feature, units):
        for index, grant in enumerate(self.grants):
            if units and (not grant.features or feature in grant.features):
                drawn = min(units, grant.left)
                self.grants[index] = grant._replace(left=grant.left - drawn)
                self.used += drawn
                units -= drawn
        self.excess += units

    def close_month(self, day):
        first_day = end_of_month(day) + timedelta(days=1)
        self.earlier_excess = self.excess
        for index, grant in enumerate(self.grants):
            if grant.rollover_cap:
                kept = min(grant.left, grant.rollover_cap)
                self.expired += grant.left - kept
                self.grants[index] = Grant(grant.name, "rollover", grant.features, end_of_month(first_day), kept, 0)
        self.expire(first_day)
        for plan in self.plans:
            self.renew(first_day, plan)


class Meter:
    """One customer's account. Calls have to come in the order of their days."""

    def __init__(self):
        self.books = Books()
        self.journal = []  # Each entry is a day, the method of Books to call, and its arguments.
        self.page_openings = []  # A copy of the books from the top of each page of the journal.
        self.usage_entries = {}
        self.billed = 0

    def copy(self):
        other = copy.copy(self)
        other.books = self.books.copy()
        other.journal = list(self.journal)
        other.page_openings = list(self.page_openings)
        other.usage_entries = dict(self.usage_entries)
        return other

    def add_plan(self, day, plan):
        self._record(day, Books.add_plan, plan)

    def add_grant(self, day, grant):
        self._record(day, Books.add_grant, grant)

    def record_usage(self, day, name, feature, units):
        self.usage_entries[name] = len(self.journal)
        self._record(day, Books.draw, feature, units)

    def correct_usage(self, day, name, units):
        """Mends the journal, and posts it again from the top of that page."""
        index = self.usage_entries[name]
        used_on, method, (feature, _) = self.journal[index]
        self.journal[index] = (used_on, method, (feature, units))

        page = index // ENTRIES_PER_PAGE
        undone = self.journal[page * ENTRIES_PER_PAGE :]
        self.books = self.page_openings[page].copy()
        del self.journal[page * ENTRIES_PER_PAGE :], self.page_openings[page:]
        for posted_on, method, arguments in undone:
            self._record(posted_on, method, *arguments)
        self._record(day, Books.expire)

    def close_month(self, day):
        bill = self.due()
        self.billed = self.books.excess
        self._record(day, Books.close_month)
        return bill

    def due(self):
        """Returns the bill that the customer would get if the month ended now."""
        return Bill(self.books.excess - self.books.earlier_excess, self.books.earlier_excess - self.billed)

    def _record(self, day, method, *arguments):
        if len(self.journal) % ENTRIES_PER_PAGE == 0:
            self.page_openings.append(self.books.copy())
        self.journal.append((day, method, arguments))
        self.books.expire(day)
        method(self.books, day, *arguments)
