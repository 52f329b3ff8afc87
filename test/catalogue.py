#!/usr/bin/env python3
"""Checks that $PROGRAM takes about as long to set rates that cover no sale in a store of a thousand
segments as in a store of one. It runs in an empty folder."""
import os
import resource
import subprocess
from datetime import date, timedelta

RATE_COUNT = 200_000


def run(*args, rows=()):
    """Returns what the command printed, and its CPU time, which other work disturbs little."""
    def used():
        usage = resource.getrusage(resource.RUSAGE_CHILDREN)
        return usage.ru_utime + usage.ru_stime

    before = used()
    printed = subprocess.check_output([os.environ["PROGRAM"], *args], input="\n".join(rows), text=True)
    return printed, used() - before


def add_sales(store, rows):
    run(store, "add-sales", "-", rows=["id,track,album,territory,format,date,amount", *rows])


def day(number):
    return date(2025, 1, 1) + timedelta(number)


def time_rates(store, scope_of):
    subprocess.run(f"rm -rf trial && cp -Rl {store} trial", shell=True, check=True)
    rows = (f"r{n},{scope_of(n)},12" for n in range(RATE_COUNT))
    printed, seconds = run(
        "trial", "set-rates", "-", rows=["id,track,album,territory,format,from,to,percent", *rows]
    )
    assert "revisited: 0 of" in printed, printed
    assert "segments read: 0 of" in printed or scope_of is never_together, printed
    return seconds


def one_new_name(n):
    names = ["Undertow", "Tides", "FR", "cd"]
    names[n % 4] = f"New {n}"
    return ",".join(names) + ",,"


def other_years(n):
    first = 1000 + n // 10_000 if n % 2 else -1000 - n // 10_000
    return f"t{n % 100},,land{n // 100 % 100},,{day(first)},{day(first + 30)}"


def never_together(n):
    """These are tried again and again, until it's cheaper to read the segments."""
    return f"t{n % 100},Tides,land{n // 100 % 100},stream,,"


for store in ["small", "large"]:
    run(store, "init")
add_sales("small", [f"s,Undertow,Tides,FR,cd,{day(0)},1"])
for batch in range(400):
    album, form = [("Tides", "cd"), ("Dunes", "stream")][batch % 2]
    add_sales("large", (f"d{batch}-{n},t{n},{album},land{n},{form},{day(batch)},1" for n in range(100)))
add_sales("large", (f"s{n},Undertow,Tides,FR,cd,2025-06-01,1" for n in range(2_500_000)))

SCOPES = {
    "new tracks": lambda n: f"New {n},,,,,",
    "new albums in known places": lambda n: f",New {n},land{n % 100},cd,,",
    "new territories for a known track": lambda n: f"Undertow,,New {n},,,",
    "a new format for known tracks": lambda n: f"t{n % 100},,land{n // 100 % 100},tape,,",
    "new tracks on days that have sales": lambda n: f"New {n},,,,{day(n % 400)},{day(n % 400)}",
    "a new name in any one field": one_new_name,
    "known names in earlier and later years": other_years,
    "known names that no segment has together": never_together,
}

slow = []
for kind, scope_of in SCOPES.items():
    small, large = (min(time_rates(store, scope_of) for _ in range(2)) for store in ["small", "large"])
    print(f"{kind}: {small:.2f} s with one segment, {large:.2f} s with a thousand")
    if large > 2 * small:
        slow.append(kind)
assert not slow, slow
