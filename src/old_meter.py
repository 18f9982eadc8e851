"""The Python side of old_meter.stet, which turns events into calls of the older meter."""
import meter
from stet import Action, Bill, Grant, Kind, Statement

KINDS = {
    meter.ALLOWANCE: Kind("allowance"),
    meter.ROLLOVER: Kind("rollover"),
    meter.TRIAL: Kind("trial"),
    meter.PACK: Kind("pack"),
}
OLD_KINDS = {kind: old_kind for old_kind, kind in KINDS.items()}


class OldAccount:
    def __init__(self, account):
        self.account = account

    @staticmethod
    def open():
        return OldAccount(meter.Meter())

    def fork(self):
        return OldAccount(self.account.copy())

    def apply(self, event):
        match event.action:
            case Action.subscribe(terms):
                self.account.add_plan(event.day, terms.name, terms.units, terms.features, terms.rollover_cap)
            case Action.give(grant):
                kind = OLD_KINDS[grant.kind]
                self.account.add_grant(event.day, grant.name, kind, grant.features, grant.last_day, grant.left)
            case Action.use(usage):
                self.account.record_usage(event.day, usage.name, usage.feature, usage.units)
            case Action.correct(correction):
                self.account.correct_usage(event.day, correction.name, correction.units)
            case Action.change(change):
                self.account.change_plan(event.day, change.name, change.units, change.rollover_cap)
            case Action.cancel(name):
                self.account.cancel(event.day, name)
            case Action.refund(name):
                self.account.refund_pack(event.day, name)
            case Action.extend(extension):
                self.account.extend_grant(event.day, extension.name, extension.last_day)
            case Action.end_month:
                return Bill(*self.account.close_month(event.day))
            case other:
                raise ValueError(f"the old meter has no call for {other}")
        return None

    def statement(self):
        books = self.account.books
        grants = [
            Grant(grant.name, KINDS[grant.kind], grant.features, grant.last_day, grant.left, grant.rollover_cap)
            for grant in books.grants
            if grant.left
        ]
        return Statement(grants, books.granted, books.used, books.expired, Bill(*self.account.due()))
