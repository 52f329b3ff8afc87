#!/usr/bin/env python3
"""Runs a label-sized store through every command of $PROGRAM, and checks each reported sale against
a plain join, and each statement against the report. SALES sets the number of sales. It runs in an
empty folder."""
import csv
import os
import random
import subprocess
import time
from collections import Counter, defaultdict
from decimal import ROUND_HALF_EVEN, Decimal

SALE_COUNT = int(os.environ.get("SALES", 100_000))
NAMES = ["track", "album", "territory", "format"]
rng = random.Random(1)


def random_names():
    track = int(20_000 * rng.random() ** 3)
    return {
        "track": f"track{track}",
        "album": f"album{track // 10}",
        "territory": f"land{int(40 * rng.random() ** 2)}",
        "format": rng.choice(["stream", "stream", "download", "cd", "vinyl"]),
    }


def random_date():
    return f"2026-{rng.randint(1, 12):02}-{rng.randint(1, 28):02}"


def random_rate(number, named):
    names = {field: value if field in named else "" for field, value in random_names().items()}
    start, end = (rng.choice([day, "", ""]) for day in sorted([random_date(), random_date()]))
    percent = rng.choice(["10", "12.5", "33.3333"])
    return {"id": f"r{number}", **names, "from": start, "to": end, "percent": percent}


def some_of(fields):
    return [field for field in fields if rng.random() < 0.5]


def random_sale(number):
    amount = Decimal(rng.randint(-10_000, 200_000)).scaleb(-4)
    return {"id": f"s{number}", **random_names(), "date": random_date(), "amount": amount}


def write_csv(name, rows):
    with open(name, "w", newline="") as file:
        writer = csv.DictWriter(file, rows[0].keys())
        writer.writeheader()
        writer.writerows(rows)
    return name


def run(*arguments):
    start = time.monotonic()
    output = subprocess.check_output([os.environ["PROGRAM"], "books", *arguments], text=True)
    print(f"{time.monotonic() - start:6.2f} s  {' '.join(arguments)}", flush=True)
    return output


def covers(rate, sale):
    in_period = rate["from"] <= sale["date"] <= (rate["to"] or "9999")
    return in_period and all(rate[field] in ("", sale[field]) for field in NAMES)


def precedence(rate):
    return [rate[field] != "" for field in NAMES] + [rate["from"] + rate["to"] != ""]


def check_store(rates, sales):
    by_work = defaultdict(list)
    for rate in rates:
        by_work[rate["track"] or rate["album"]].append(rate)

    unseen = {sale["id"]: sale for sale in sales}
    counts, royalties = Counter(), 0
    for row in csv.DictReader(run("report").splitlines()):
        sale = unseen.pop(row["id"])
        candidates = by_work[sale["track"]] + by_work[sale["album"]] + by_work[""]
        applicable = [rate for rate in candidates if covers(rate, sale)]
        top = max(map(precedence, applicable), default=None)
        best = [rate for rate in applicable if precedence(rate) == top]
        percents = {Decimal(rate["percent"]) for rate in best}
        outcome = {0: "unmatched", 1: "priced"}.get(len(percents), "ambiguous")
        counts[outcome] += 1
        assert row["outcome"] == outcome, row
        assert all(f"{rate['id']} (" in row["explanation"] for rate in best), row
        if outcome == "priced":
            due = (sale["amount"] * percents.pop() / 100).quantize(Decimal("1e-6"), ROUND_HALF_EVEN)
            assert Decimal(row["royalty"]) == due, row
            assert row["rate"] == min(rate["id"] for rate in best), row
            royalties += due
        else:
            assert row["rate"] == row["royalty"] == "", row

    assert not unseen
    status = {line.split()[0]: line.split()[1:] for line in run("status").splitlines() if line}
    for outcome in ["priced", "unmatched", "ambiguous"]:
        assert int(status[outcome][0]) == counts[outcome], status
    assert int(status["total"][0]) == len(sales), status
    assert Decimal(status["priced"][2]) == royalties, status


def check_close(number, previous, through, given):
    """`given` has what the statements so far gave each sale, and is brought up to date."""
    expected, counts = [], Counter()
    for row in csv.DictReader(run("report").splitlines()):
        if row["date"] > through:
            continue
        royalty, paid = Decimal(row["royalty"] or 0), given.get(row["id"])
        outcome = row.pop("outcome")
        counts[outcome] += 1
        if paid == royalty or (paid is None and outcome != "priced"):
            continue
        kind = "adjusted" if paid is not None else "late" if row["date"] <= previous else "new"
        counts[kind] += 1
        del row["explanation"]
        paid = paid or 0
        expected.append(dict(row, kind=kind, royalty=royalty, paid=paid, payable=royalty - paid))
        given[row["id"]] = royalty

    previewed = run("preview", through)
    run("close", through)
    assert run("statement", number) == previewed
    for row, line in zip(csv.DictReader(previewed.splitlines()), expected, strict=True):
        assert row | {key: Decimal(row[key]) for key in ["royalty", "paid", "payable"]} == line, row

    *_, figures = csv.DictReader(run("statements").splitlines())
    assert Decimal(figures["payable"]) == sum(line["payable"] for line in expected), figures
    for name in ["new", "late", "adjusted", "unmatched", "ambiguous"]:
        assert int(figures[name]) == counts[name], figures

    for field in NAMES:
        groups = defaultdict(list)
        for line in expected:
            groups[line[field]].append(line["payable"])
        _, *rows = csv.reader(run("statement", number, "--by", field).splitlines())
        totals = [(value, len(group), sum(group)) for value, group in sorted(groups.items())]
        assert [(value, int(count), Decimal(total)) for value, count, total in rows] == totals


rates = [random_rate(n, [rng.choice(NAMES[:2])] + some_of(NAMES)) for n in range(10_000)]
rates += [random_rate(10_000 + n, ["territory"] + some_of(["format"])) for n in range(20)]
sales = [random_sale(n) for n in range(SALE_COUNT)]

run("init")
run("set-rates", write_csv("rates.csv", rates))
run("add-sales", write_csv("most.csv", sales[1000:]))
run("add-sales", write_csv("few.csv", sales[:1000]))
check_store(rates, sales)
given = {}
check_close("1", "", "2026-03-31", given)
first_statement = run("statement", "1")

narrow = {**dict.fromkeys(rates[0], ""), "id": "narrow", "album": "album500", "percent": "50"}
printed = run("set-rates", write_csv("album.csv", [narrow]))
summary = dict(line.split(": ") for line in printed.splitlines())
assert int(summary["revisited"].split()[0]) == sum(covers(narrow, sale) for sale in sales), summary
assert int(summary["segments read"].split()[0]) <= 3, summary  # Two of one batch, one of the other.

default = {**narrow, "id": "default", "album": "", "percent": "5"}
run("set-rates", write_csv("default.csv", [default]))
for rate in rates[::2]:
    rate["percent"] = "20"
run("set-rates", write_csv("half.csv", rates))
run("remove-rates", rates.pop()["id"])
check_store(rates + [narrow, default], sales)
check_close("2", "2026-03-31", "2026-06-30", given)
assert run("statement", "1") == first_statement

assert "default (5%)" in run("explain", "s0")
assert " and " in run("conflicts")
assert run("verify") == f"verified {SALE_COUNT} sales\n"
