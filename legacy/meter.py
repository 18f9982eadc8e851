"""The older usage meter. It stores one customer's grants, and records their usage.

It chooses the grant that pays by its kind, and never looks at which one expires first.

Within a kind, the oldest pays first. A plan's, trial's or pack's age is its `serial`, which is the
number of the journal entry that first gave it. That stays with it through a change, an extension
or a rollover, and a plan passes its own to each month's grant.
"""
import calendar
import copy
from bisect import insort
from collections import namedtuple
from datetime import timedelta
from operator import attrgetter

ALLOWANCE, ROLLOVER, TRIAL, PACK = range(4)  # The kinds of grant, in the order in which they pay.
PAYING_ORDER = attrgetter("kind", "serial")
ENTRIES_PER_PAGE = 32

# A grant with no features pays for any.
Grant = namedtuple("Grant", "name kind features last_day left rollover_cap serial")
# A plan's `given` is what it has given so far this month.
Plan = namedtuple("Plan", "name units features rollover_cap given serial")
Bill = namedtuple("Bill", "excess adjustment refunded")


def end_of_month(day):
    return day.replace(day=calendar.monthrange(day.year, day.month)[1])


class Books:
    """The grants and the running totals at one point in the journal."""

    def __init__(self):
        self.grants = []  # In the order in which they pay.
        self.plans = {}  # By name, until they're canceled.
        # Each trial and pack as it was when it ran out or expired. It's a chain of pairs, (latest,
        # earlier ones), which copies can share.
        self.ended = None
        self.granted = self.used = self.expired = self.refunded = self.excess = self.earlier_excess = 0

    def copy(self):
        other = Books()
        other.grants, other.plans, other.ended = list(self.grants), self.plans.copy(), self.ended
        other.granted, other.used, other.expired = self.granted, self.used, self.expired
        other.refunded, other.excess, other.earlier_excess = self.refunded, self.excess, self.earlier_excess
        return other

    def post(self, day, method, arguments):
        self.expire(day)
        method(self, day, *arguments)

    def expire(self, day):
        kept = []
        for grant in self.grants:
            if day <= grant.last_day and grant.left:
                kept.append(grant)
            else:
                self.expired += grant.left
                if grant.kind in (TRIAL, PACK):
                    self.ended = (grant, self.ended)
        self.grants = kept

    def add_grant(self, _day, grant):
        self.granted += grant.left
        self.hold(grant)

    def renew(self, day, plan):
        """Begins one of a plan's months, which may be its first."""
        name, units, features, rollover_cap, _, serial = plan
        self.plans[name] = Plan(name, units, features, rollover_cap, units, serial)
        self.add_grant(day, Grant(name, ALLOWANCE, features, end_of_month(day), units, rollover_cap, serial))

    def change_plan(self, day, name, units, rollover_cap):
        _, _, features, _, given, serial = self.plans[name]
        extra = max(units - given, 0)
        self.plans[name] = Plan(name, units, features, rollover_cap, given + extra, serial)
        self.granted += extra

        # This month's grant is made anew, since it's been forgotten if it ran out.
        left = self.withdraw(name, ALLOWANCE) + extra
        self.hold(Grant(name, ALLOWANCE, features, end_of_month(day), left, rollover_cap, serial))

    def cancel(self, day, name):
        """A trial stops at once. A plan keeps this month's units, but isn't renewed."""
        if name in self.plans:
            self.change_plan(day, name, 0, 0)
            del self.plans[name]
        else:
            self.expired += self.withdraw(name, TRIAL)

    def refund_pack(self, _day, name):
        left = self.withdraw(name, PACK)
        self.granted -= left
        self.refunded += left

    def extend_grant(self, _day, name, last_day):
        """A grant that has ended comes back with the units that it had left."""
        grant = next((held for held in self.grants if held.name == name), None)
        if grant:
            self.grants.remove(grant)
        else:
            grant, earlier = self.ended
            while grant.name != name:
                grant, earlier = earlier
            self.expired -= grant.left
        self.hold(grant._replace(last_day=last_day))

    def hold(self, grant):
        insort(self.grants, grant, key=PAYING_ORDER)

    def withdraw(self, name, kind):
        """Removes a grant if it's held, and returns the units that it had left."""
        for index, grant in enumerate(self.grants):
            if grant.name == name and grant.kind == kind:
                return self.grants.pop(index).left
        return 0

    def draw(self, _day, feature, units):
        for index, grant in enumerate(self.grants):
            if units and (not grant.features or feature in grant.features):
                name, kind, features, last_day, left, rollover_cap, serial = grant
                # min, _replace and Grant(...) would each be slower.
                drawn = units if units < left else left
                self.grants[index] = Grant._make((name, kind, features, last_day, left - drawn, rollover_cap, serial))
                self.used += drawn
                units -= drawn
        self.excess += units

    def after_drawing(self, last_day, usage):
        """Returns new books for after a run of uses, given only each feature's total units.

        While no grant runs out or expires, each feature keeps the same payer, so the uses' order
        and days don't matter. Otherwise they may, and this returns None.
        """
        after = self.copy()
        for feature, units in usage.items():
            after.draw(last_day, feature, units)
        after.expire(last_day)
        return after if len(after.grants) == len(self.grants) else None

    def close_month(self, day):
        first_day = end_of_month(day) + timedelta(days=1)
        self.earlier_excess = self.excess
        for index, grant in enumerate(self.grants):
            if grant.rollover_cap:
                kept = min(grant.left, grant.rollover_cap)
                self.expired += grant.left - kept
                last_day = end_of_month(first_day)
                self.grants[index] = Grant(grant.name, ROLLOVER, grant.features, last_day, kept, 0, grant.serial)
        self.expire(first_day)
        for plan in self.plans.values():
            self.renew(first_day, plan)


def usage_in(entries):
    """Returns each feature's total units, or None unless every entry is a use or a correction."""
    usage = {}
    for _, method, arguments in entries:
        if method is Books.draw:
            feature, units = arguments
            usage[feature] = usage.get(feature, 0) + units
        elif method is not Books.expire:
            return None
    return usage


class Meter:
    """One customer's account. Calls have to come in the order of their days."""

    def __init__(self):
        self.books = Books()
        self.journal = []  # Each entry is a day, the method of Books to call, and its arguments.
        self.page_openings = []  # A copy of the books from the top of each page of the journal.
        self.page_usage = {}  # What usage_in gave for a page, until that page next changes.
        self.usage_entries = {}
        self.billed = self.credited = 0  # The excess units and the refunded units on the bills so far.

    def copy(self):
        other = copy.copy(self)
        other.books = self.books.copy()
        other.journal = list(self.journal)
        other.page_openings = list(self.page_openings)
        other.page_usage = dict(self.page_usage)
        other.usage_entries = dict(self.usage_entries)
        return other

    def add_plan(self, day, name, units, features, rollover_cap):
        self._record(day, Books.renew, Plan(name, units, features, rollover_cap, 0, len(self.journal)))

    def add_grant(self, day, name, kind, features, last_day, units):
        self._record(day, Books.add_grant, Grant(name, kind, features, last_day, units, 0, len(self.journal)))

    def change_plan(self, day, name, units, rollover_cap):
        self._record(day, Books.change_plan, name, units, rollover_cap)

    def cancel(self, day, name):
        self._record(day, Books.cancel, name)

    def refund_pack(self, day, name):
        self._record(day, Books.refund_pack, name)

    def extend_grant(self, day, name, last_day):
        self._record(day, Books.extend_grant, name, last_day)

    def record_usage(self, day, name, feature, units):
        self.usage_entries[name] = len(self.journal)
        self._record(day, Books.draw, feature, units)

    def correct_usage(self, day, name, units):
        """Mends the journal, and works out the books again from the top of that page."""
        index = self.usage_entries[name]
        used_on, method, (feature, _) = self.journal[index]
        self.journal[index] = (used_on, method, (feature, units))

        mended_page = index // ENTRIES_PER_PAGE
        self.page_usage.pop(mended_page, None)
        books = self.page_openings[mended_page]
        for page in range(mended_page, len(self.page_openings)):
            self.page_openings[page] = books
            books = self._closing_books(page)
        self.books = books
        self._record(day, Books.expire)

    def close_month(self, day):
        bill = self.due()
        self.billed, self.credited = self.books.excess, self.books.refunded
        self._record(day, Books.close_month)
        return bill

    def due(self):
        """Returns the bill that the customer would get if the month ended now."""
        books = self.books
        earlier = books.earlier_excess
        return Bill(books.excess - earlier, earlier - self.billed, books.refunded - self.credited)

    def _record(self, day, method, *arguments):
        if len(self.journal) % ENTRIES_PER_PAGE == 0:
            self.page_openings.append(self.books.copy())
        self.page_usage.pop(len(self.page_openings) - 1, None)
        self.journal.append((day, method, arguments))
        self.books.post(day, method, arguments)

    def _closing_books(self, page):
        """Returns new books for the foot of a page, from its totals if they're enough."""
        opening = self.page_openings[page]
        entries = self.journal[page * ENTRIES_PER_PAGE : (page + 1) * ENTRIES_PER_PAGE]
        if page not in self.page_usage:
            self.page_usage[page] = usage_in(entries)
        usage, (last_day, _, _) = self.page_usage[page], entries[-1]
        if usage is not None and (books := opening.after_drawing(last_day, usage)):
            return books

        books = opening.copy()
        for day, method, arguments in entries:
            books.post(day, method, arguments)
        return books
