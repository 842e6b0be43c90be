#!/usr/bin/env python3
"""Compares the built program, $PROGRAM, with a second model, on small made-up surveys.

The model shares nothing with the program. It learns its own chances, and goes a slot at a time
where the program goes an episode at a time, so it can check gaps that have too many fillings to
list. Usage: reference.py [SURVEYS]
"""
import csv, functools, itertools, json, os, random, subprocess, sys
from collections import Counter, defaultdict, namedtuple
from decimal import Decimal  # A day's weight can be too small for a float.
from fractions import Fraction

# A slot is an activity and a place, and either may be "".
# `minutes[origin][destination]` is the travel that's required.
Rules = namedtuple("Rules", "start places activities modes minutes usual", defaults=[{}])
longest_journey = 60


def allowed(rules):
    at_places = [(name, place) for name, places in rules.activities.items() for place in places]
    return at_places + [(mode, "") for mode in rules.modes]


def is_known(rules, slot):
    return all(slot) or slot[0] in rules.modes


def keeps(written, slot):
    return written[0] in ("", slot[0]) and written[1] in ("", slot[1])


def clock(rules, time):
    return "%02d:%02d" % divmod((time + rules.start) % 144 * 10, 60)


def make_rules(rng):
    places = [f"place{n}" for n in range(rng.randint(1, 4))]
    minutes = {a: {b: rng.randrange(longest_journey) for b in places} for a in places}
    for a, b in itertools.product(places, repeat=2):
        if a == b or rng.random() < 0.2:
            minutes[a][b] = 0
    for via, a, b in itertools.product(places, repeat=3):  # The program refuses a shortcut.
        minutes[a][b] = min(minutes[a][b], minutes[a][via] + minutes[via][b])
    activities = {
        f"act{n}": rng.sample(places, rng.randint(1, min(2, len(places))))
        for n in range(rng.randint(1, 3))
    }
    modes = [f"mode{n}" for n in range(rng.randint(0, 2))]
    return Rules(rng.choice([0, 24, rng.randrange(144)]), places, activities, modes, minutes)


def make_day(rng, rules, gaps):
    """The day pays no heed to travel, and now and then has an activity in the wrong place."""
    anywhere, day = list(itertools.product(rules.activities, rules.places)), []
    while len(day) < 144:
        slot = rng.choice(anywhere if rng.random() < 0.04 else allowed(rules))
        day += [slot] * rng.choice([1, 2, 3, 8, 20, 60])
    for _ in range(gaps):
        start = rng.choice([0, 140, rng.randrange(144), rng.randrange(144)])
        kept = rng.choice(["", "", "", "activity", "place"])
        for time in range(start, min(start + rng.choice([1, 2, 4, 12, 30]), 144)):
            activity, place = day[time]
            day[time] = (activity if kept == "activity" else "", place if kept == "place" else "")
    return day[:144]


def with_given_places(rules, day):
    """Certain places come first. Then each stretch gets all its usual places, or none of them."""
    day = with_certain_places(rules, day)
    usual = [(activity, place or rules.usual.get(activity, "")) for activity, place in day]
    any_habits = Habits(rules, [])
    possible = {
        time for times in stretches_of(day)
        if any(usual[time] != day[time] for time in times)
        and weigh(rules, any_habits, day, times, only=usual)
        for time in times
    }
    return [usual[time] if time in possible else slot for time, slot in enumerate(day)]


def with_certain_places(rules, day):
    """Gives an activity its only place, unless a move to it or from it would be too quick."""
    place_of = {name: places[0] for name, places in rules.activities.items() if len(places) == 1}
    places = [place or place_of.get(activity, "") for activity, place in day]
    stops = [time for time, (activity, _) in enumerate(day) if activity not in rules.modes]
    rushed = set()
    for start, end in zip(stops, stops[1:]):
        if places[start] and places[end]:
            if 10 * len(day[start + 1:end]) < rules.minutes[places[start]][places[end]]:
                rushed |= {start, end}
    return [slot if time in rushed else (slot[0], places[time]) for time, slot in enumerate(day)]


Episode = namedtuple("Episode", "previous slot began length")


def episodes_of(rules, days):
    for day in days:
        if all(is_known(rules, slot) for slot in day):
            previous, time = None, 0
            for slot, run in itertools.groupby(day):
                length = len(list(run))
                yield Episode(previous, slot, time, length)
                previous, time = slot, time + length


class Habits:
    def __init__(self, rules, days):
        episodes, self.follows = Counter(), defaultdict(Counter)
        self.stopped, self.went_on = defaultdict(Counter), defaultdict(Counter)
        for previous, slot, began, length in episodes_of(rules, days):
            episodes[slot] += 1
            self.follows[previous][slot] += 1
            self.went_on[slot[0], began == 0].update(range(1, length))
            if began + length < 144:
                self.stopped[slot[0], began == 0][length] += 1
        self.shares = {slot: episodes[slot] + 1 for slot in [*allowed(rules), *episodes]}

    def chance_of_next(self, previous, slot, time):
        shares = sum(share for other, share in self.shares.items() if other != previous)
        imagined = Decimal(self.shares.get(slot, 1)) / shares if shares else Decimal(1)
        seen = self.follows[previous]
        return (seen[slot] + imagined) / (sum(seen.values()) + 1)

    def chance_of_stopping(self, activity, began, length):
        is_first = began == 0
        stopped, went_on = self.stopped[activity, is_first], self.went_on[activity, is_first]
        if is_first:
            prior = self.chance_of_stopping(activity, 1, length)
        else:
            stops = sum(stopped.values())
            prior = (stops + Decimal("0.5")) / (stops + sum(went_on.values()) + 1)
        return (stopped[length] + prior) / (stopped[length] + went_on[length] + 1)


class LearnedAgain:
    """Each chance is (times it happened + wider chance) / (times it could have + 1)."""

    def __init__(self, wider, episodes, period_minutes):
        self.wider, self.episodes, self.period_minutes = wider, list(episodes), period_minutes

    def period_of(self, began):
        return began * 10 // self.period_minutes if began else None

    def beside(self, began):
        return [each for each in self.episodes if self.period_of(each.began) == self.period_of(began)]

    @functools.cache
    def chance_of_next(self, previous, slot, time):
        could = [each for each in self.beside(time) if each.previous == previous]
        happened = sum(each.slot == slot for each in could)
        return (happened + self.wider.chance_of_next(previous, slot, time)) / (len(could) + 1)

    @functools.cache
    def chance_of_stopping(self, activity, began, length):
        could = [
            each for each in self.beside(began)
            if each.slot[0] == activity and each.length >= length and each.began + length < 144
        ]
        happened = sum(each.length == length for each in could)
        wider = self.wider.chance_of_stopping(activity, began, length)
        return (happened + wider) / (len(could) + 1)


# How a filling stands after some slot: its episode, its latest place, the minutes of travel since
# that place, and whether anything has been filled since the latest wholly recorded place.
State = namedtuple("State", "slot length began place travelled has_filled")


def weigh(rules, habits, day, times, only=None):
    """Returns the heaviest valid filling's weight and the mean minutes, or None if there isn't one.

    With `only`, it weighs just the fillings that have that day's activities and places.
    """
    # For each state: its fillings' total weight, the heaviest one's, and their weighted minutes.
    states = {State(None, 0, 0, "", 0, False): (Decimal(1), Decimal(1), Counter())}
    for time in times:
        recorded, following = day[time], {}
        choices = [recorded] if is_known(rules, recorded) else [
            slot for slot in allowed(rules) if keeps(recorded, slot)
        ]
        choices = [slot for slot in choices if not only or keeps(only[time], slot)]
        for state, (total, heaviest, minutes) in states.items():
            has_filled = state.has_filled or not is_known(rules, recorded)
            stop = Decimal(1)
            if state.slot:
                stop = habits.chance_of_stopping(state.slot[0], state.began, state.length)
            for slot in choices:
                activity, place = slot
                required = rules.minutes[state.place][place] if state.place and place else 0
                if has_filled and state.travelled < required:
                    continue
                if slot == state.slot:
                    chance, length, began = 1 - stop, state.length + 1, state.began
                else:
                    chance = stop * habits.chance_of_next(state.slot, slot, time)
                    length, began = 1, time
                travelled = 0 if place else min(state.travelled + 10, longest_journey)
                after = State(
                    slot, length, began, place or state.place, travelled,
                    has_filled and not all(recorded),
                )
                so_far, best, sums = following.get(after, (0, 0, Counter()))
                sums.update({name: weighted * chance for name, weighted in minutes.items()})
                sums[activity] += 10 * total * chance
                following[after] = (so_far + total * chance, max(best, heaviest * chance), sums)
        states = following
    if not states:
        return None
    totals, heaviest, minutes = zip(*states.values())
    whole = sum(totals)
    return max(heaviest), {name: each / whole for name, each in sum(minutes, Counter()).items()}


def stretches_of(day):
    """The times from each wholly recorded place, or end of the day, to the next."""
    ends = sorted({0, 143} | {time for time in range(144) if all(day[time])})
    return [range(first, last + 1) for first, last in zip(ends, ends[1:])]


def times_for_review(rules, habits, day):
    """The times between two wholly recorded places, or ends of the day, that nothing connects."""
    return {
        time for times in stretches_of(day) if weigh(rules, habits, day, times) is None
        for time in times if not all(day[time])
    }


def read(name):
    with open(f"small/{name}", newline="") as file:
        return list(csv.DictReader(file))


def run_program(rng, rules, days, groups, weights, options):
    """Returns each diary's expected minutes, its likeliest day and the times sent for review."""
    with open("small.json", "w") as file:
        json.dump({
            "day_starts": clock(rules, 0), "places": rules.places, "activities": rules.activities,
            "travel_activities": rules.modes, "travel_minutes": rules.minutes,
            **({"usual_places": rules.usual} if rules.usual else {}),
        }, file)
    rows = [
        f"{id},{clock(rules, time)},{clock(rules, time + 1)},{activity},{place},"
        f"{groups[id]},{weights[id]}\n"
        for id, day in days.items() for time, (activity, place) in enumerate(day)
    ]
    rng.shuffle(rows)
    with open("small.csv", "w") as file:
        file.writelines(["diary,start,end,activity,place,group,weight\n"] + rows)
    command = [os.environ["PROGRAM"], "small.json", "small.csv", "small", *options]
    result = subprocess.run(command, capture_output=True)
    assert result.returncode == 0, result

    time_at = {clock(rules, time): time for time in range(144)}
    times_of = lambda row: range(time_at[row["start"]], time_at[row["end"]] or 144)
    minutes, likeliest, reviewed = defaultdict(Counter), defaultdict(list), defaultdict(list)
    for row in read("minutes.csv"):
        minutes[row["diary"]][row["activity"]] += Decimal(row["expected_minutes"])
    for row in read("likeliest.csv"):
        likeliest[row["diary"]] += [(row["activity"], row["place"])] * len(times_of(row))
    for row in read("review.csv"):
        reviewed[row["diary"]] += times_of(row)
    return minutes, likeliest, reviewed


def check_day(rules, habits, day, minutes, likeliest, reviewed):
    for_review = times_for_review(rules, habits, day)
    assert reviewed == sorted(time for time in for_review if not is_known(rules, day[time]))
    expected = Counter()
    for time in for_review:
        assert likeliest[time] == day[time]
        expected[day[time][0]] += 10
    for is_for_review, times in itertools.groupby(range(144), lambda time: time in for_review):
        if not is_for_review:
            times = list(times)
            heaviest, means = weigh(rules, habits, day, times)
            assert all(is_known(rules, likeliest[time]) for time in times)
            weight, _ = weigh(rules, habits, day, times, only=likeliest)
            assert abs(weight / heaviest - 1) < 1e-9
            expected.update(means)
    assert sum(minutes.values()) == 1440
    for activity in {*minutes, *expected}:
        assert abs(minutes[activity] - expected[activity]) < 0.01, (activity, minutes, expected)


def check_harm(rules, recorded, likeliest):
    """Nothing that was written changes, and no move that was filled in lacks its travel."""
    for written, slot in zip(recorded, likeliest):
        assert keeps(written, slot)
    stops = [time for time, (activity, _) in enumerate(likeliest) if activity not in rules.modes]
    for start, end in zip(stops, stops[1:]):
        origin, destination = likeliest[start][1], likeliest[end][1]
        if origin and destination and recorded[start:end + 1] != likeliest[start:end + 1]:
            assert 10 * (end - start - 1) >= rules.minutes[origin][destination]


def check_means(rules, groups, weights):
    """Compares means.csv with the exact means of minutes.csv."""
    members, expected, filled = defaultdict(set), defaultdict(Fraction), defaultdict(Fraction)
    for row in read("minutes.csv"):
        id, own = row["diary"], Fraction(row["expected_minutes"])
        for group in ["", groups[id]] if groups else [""]:
            members[group].add(id)
            expected[group, row["activity"]] += weights[id] * own
            if row["activity"]:
                filled[group, row["activity"]] += weights[id] * (own - int(row["recorded_minutes"]))
    rows, activities = read("means.csv"), [*rules.activities, *rules.modes, ""]
    assert [(row["group"], int(row["diaries"]), row["activity"]) for row in rows] == [
        (group, len(ids), activity) for group, ids in members.items() for activity in activities
    ]
    totals = Counter()
    for row in rows:
        key = row["group"], row["activity"]
        whole = sum(weights[id] for id in members[row["group"]])
        mean, shown = Fraction(row["mean_minutes"]), Fraction(row["filled_minutes"])
        totals[row["group"]] += mean
        assert abs(mean - expected[key] / whole) < Fraction(1, 100), row
        assert shown <= mean and abs(shown - min(filled[key] / whole, mean)) <= Fraction(1, 200), row
    assert set(totals.values()) == {1440}


def check_survey(seed, rng, rules, days, period, has_groups):
    given = {id: with_given_places(rules, day) for id, day in days.items()}
    habits, options = Habits(rules, given.values()), []
    if period:
        later_episodes = [each for each in episodes_of(rules, given.values()) if each.began > 0]
        habits = LearnedAgain(habits, later_episodes, period)
        options += ["--period", str(period)]
    groups = {id: rng.choice(["a", "a", "A", "b"]) for id in days}
    if has_groups:
        options += ["--by", "group"]
    weights = {id: "1" for id in days}
    if options:
        options += ["--weight", "weight"]
        choices = ["1", "2.50", f"{rng.uniform(1, 9):.15f}", "1000000000000", "0." + "0" * 400 + "7"]
        weights = {id: rng.choice(rng.choice([choices[:3], choices])) for id in days}
    minutes, likeliest, reviewed = run_program(rng, rules, days, groups, weights, options)
    check_means(rules, groups if has_groups else None, {id: Fraction(weights[id]) for id in days})
    for id, day in given.items():
        own = habits
        if has_groups:
            alike = [given[other] for other in given if groups[other] == groups[id]]
            own = LearnedAgain(habits, episodes_of(rules, alike), period or 1440)
        try:
            check_day(rules, own, day, minutes[id], likeliest[id], reviewed[id])
            check_harm(rules, days[id], likeliest[id])
        except Exception:
            print(f"The program and the model differ on diary {id} of survey {seed} with {options}")
            raise


for seed in range(int(sys.argv[1]) if len(sys.argv) > 1 else 30):
    rng = random.Random(seed)
    rules, complete = make_rules(rng), rng.randint(1, 4)
    days = {
        f"d{n}": make_day(rng, rules, gaps=0 if n < complete else rng.randint(1, 5))
        for n in range(8)
    }
    days["placeless"] = [(activity, "") for activity, _ in make_day(rng, rules, rng.randint(0, 1))]
    check_survey(seed, rng, rules, days, period=None, has_groups=False)
    period = rng.choice([10, 30, 120, 480, 1440])
    check_survey(seed, rng, rules, days, *[(period, False), (None, True), (period, True)][seed % 3])

    # Now some activities have a usual place, and two more diaries leave out most of their places.
    usual = {name: rng.choice(at) for name, at in rules.activities.items() if rng.random() < 0.8}
    for id in ["terse0", "terse1"]:
        days[id] = []
        for (activity, place), run in itertools.groupby(make_day(rng, rules, rng.randint(0, 2))):
            days[id] += [(activity, rng.choice(["", "", place]))] * len(list(run))
    options = [(None, False), (period, False), (None, True), (period, True)][seed % 4]
    check_survey(seed, rng, rules._replace(usual=usual), days, *options)

    # Usual places never change a review.
    reviews = read("review.csv")
    run_program(rng, rules, days, dict.fromkeys(days, ""), dict.fromkeys(days, ""), [])
    assert sorted(reviews, key=str) == sorted(read("review.csv"), key=str), seed
