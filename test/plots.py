#!/usr/bin/env python3
# Pipes large plots into the built program, $PROGRAM, and checks every pair's figures against a
# plain model that works to 60 digits. The program's floats alone couldn't say what's an exact half.
# It also checks which pairs are in full and which are listed, and their order.
import math
import os
import random
import re
import subprocess
from collections import namedtuple
from decimal import Decimal, getcontext
from itertools import combinations, zip_longest

getcontext().prec = 60
PI = Decimal("3.14159265358979323846264338327950288419716939937510582097494459")
HAIR = Decimal("1e-40")
SAFE_DISTANCE = 100

# In tenths of a degree, hundredths of a mile and tenths of a knot.
Track = namedtuple("Track", "bearing range course speed")
Pair = namedtuple("Pair", "title rows is_at_risk is_overtaking is_asked")


def series_sine(angle):
    total, term = 0, angle
    for power in range(1, 120, 2):
        total += term
        term *= -angle * angle / ((power + 1) * (power + 2))
    return total


# For every twentieth of a degree, since bearings are rounded at those.
SINES = [series_sine(PI * twentieths / 3600) for twentieths in range(7200)]


def east_north(size, twentieths):
    return size * SINES[twentieths % 7200], size * SINES[(twentieths + 1800) % 7200]


def minus(a, b):
    return a[0] - b[0], a[1] - b[1]


def rounded(figure):
    return math.floor(figure + Decimal("0.5") + HAIR)


def offset(a, b):
    return minus(east_north(b.range, 2 * b.bearing), east_north(a.range, 2 * a.bearing))


def distance(east, north):
    return rounded((east * east + north * north).sqrt())


def motion(a, b):
    return minus(east_north(b.speed, 2 * b.course), east_north(a.speed, 2 * a.course))


def from_bow(observer, east, north):
    below = math.floor(math.degrees(math.atan2(east, north)) * 10)
    half_east, half_north = east_north(1, 2 * below + 1)
    reaches_half = east * half_north - north * half_east > -HAIR
    return (below + reaches_half - observer.course) % 3600


# Returns the CPA and its time, or None if they aren't closing.
def cpa(a, b):
    east, north = offset(a, b)
    rate = motion(a, b)
    if rate == (0, 0):
        return None
    when = -(east * rate[0] + north * rate[1]) / (rate[0] ** 2 + rate[1] ** 2)
    time, passing = rounded(when * 60), distance(east + rate[0] * when, north + rate[1] * when)
    is_closing = time > 0 or (when > 0 and passing < distance(east, north))
    return (passing, time) if is_closing else None


def tenths(units):
    return f"{units // 10}.{units % 10}"


def miles(units):
    return f"{units // 100}.{units % 100:02}"


def degrees(units):
    return tenths(units).zfill(5).removesuffix(".0")


# Works out what a pair's rows have to say, and whether overtaking is shown or asked about.
def model(title, a, b):
    ours, theirs = from_bow(a, *offset(a, b)), from_bow(b, *offset(b, a))
    apart, closest = distance(*offset(a, b)), cpa(a, b)
    risk = closest is not None and closest[0] < SAFE_DISTANCE
    followed = [
        (leader, follower)
        for leader, follower, ahead, behind in [(a, b, ours, theirs), (b, a, theirs, ours)]
        if 1125 < ahead < 2475 and not 900 < behind < 2700
    ]
    head_alike = not 900 <= (a.course - b.course) % 3600 <= 2700
    is_overtaking = closest is not None and any(
        not 675 <= from_bow(leader, *motion(leader, follower)) <= 2925
        for leader, follower in followed
    )
    is_asked = (
        not is_overtaking and (risk or apart < SAFE_DISTANCE) and (bool(followed) or head_alike)
    )
    passing = f"{miles(closest[0])} nm in {tenths(closest[1])} min" if closest else "not closing"
    rows = degrees(ours), degrees(theirs), miles(apart), passing, "yes" if risk else "no"
    return Pair(title, rows, risk, is_overtaking, is_asked)


# Returns the lines of the list that these pairs make.
def model_list(pairs):
    lines = ["No risk of collision: neither gives way or stands on (Rule 7)"] if pairs else []
    for pair in pairs:
        _, _, apart, passing, _ = pair.rows
        label = "" if passing == "not closing" else "CPA "
        star = "" if pair.is_asked else " *"
        lines.append(f"  {pair.title}: range {apart} nm, {label}{passing}{star}")
    if any(line.endswith("*") for line in lines):
        lines.append("  * Assumes neither is still overtaking the other (Rule 13(d))")
    return lines


ROWS = re.compile(
    r"(.*)\n  Bearings .* bears (.*)° .*\n.* bears (.*)° .*\n"
    r"  Range +(.*) nm\n  CPA +(.*)\n  Risk +(.*)\n"
)


# Enters the plot with one status for every vessel, and returns what follows the vessels' lines.
def report_blocks(tracks, status, questions):
    lines = ["plot", "open", miles(SAFE_DISTANCE)]
    for at, track in enumerate(tracks):
        place = f"{tenths(track.bearing)} {miles(track.range)} " if at > 0 else ""
        lines += ["", status, f"{place}{tenths(track.course)} {tenths(track.speed)}"]
        if at > 0:
            lines.append("yes" if at + 1 < len(tracks) else "no")

    lines += ["neither"] * questions
    run = subprocess.run(
        [os.environ["PROGRAM"]], input="\n".join(lines) + "\n", capture_output=True, text=True
    )
    assert run.returncode == 0, run.stderr[-200:]
    return run.stdout.strip().split("\n\n")[1:]


def check_report(blocks, in_full, listed):
    assert len(blocks) == len(in_full) + bool(listed)
    for pair, block in zip(in_full, blocks):
        found = ROWS.match(block)
        assert found and found.groups() == (pair.title, *pair.rows), f"{pair}, but found {block}"

    lines = blocks[-1].split("\n") if listed else []
    for expected, found in zip_longest(model_list(listed), lines):
        assert found == expected, f"expected {expected}, but found {found}"


# Enters a plot whose figures are drawn from these. They have to allow a place for every vessel.
def check(vessels, directions, ranges, speeds):
    pick = random.Random(vessels).choice
    tracks = [Track(0, 0, pick(directions), pick(speeds))]
    while len(tracks) < vessels:
        contact = Track(pick(directions), pick(ranges), pick(directions), pick(speeds))
        if all(distance(*offset(earlier, contact)) > 0 for earlier in tracks):
            tracks.append(contact)

    pairs = [
        model(f"Vessel {first} and Vessel {second}", a, b)
        for (first, a), (second, b) in combinations(enumerate(tracks, 1), 2)
    ]
    questions = sum(pair.is_asked for pair in pairs)
    at_risk = [pair for pair in pairs if pair.is_at_risk]
    others = [pair for pair in pairs if not pair.is_at_risk]
    check_report(
        report_blocks(tracks, "power", questions),
        in_full=at_risk + [pair for pair in others if pair.is_overtaking],
        listed=[pair for pair in others if not pair.is_overtaking],
    )

    # Vessels constrained by their draft mustn't impede each other, so every pair is in full, and
    # its bearings are checked too.
    check_report(report_blocks(tracks, "cbd", questions), in_full=at_risk + others, listed=[])


# Anywhere within the limits.
check(200, range(3600), range(1, 10000), range(1000))

# Round angles, at which many figures are exact halves.
check(199, range(0, 3600, 300), range(1, 60), range(0, 250, 20))

# Vessels whose places or motions nearly cancel, at both ends of the limits.
check(
    120,
    [(base + step) % 3600 for base in range(0, 3600, 900) for step in range(-2, 3)],
    [1, 2, 5, 400, 401, 5000, 9997, 9998, 9999],
    [0, 1, 2, 120, 998, 999],
)
