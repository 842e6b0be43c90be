#!/usr/bin/env python3
"""Runs the built program, $PROGRAM, on a made-up survey with known days, some partly blanked.

It checks the written files against the rules, and that the expected minutes recover the hidden
ones. Then it runs it with all three options, and checks the reviews and the means. Last, it
leaves out just the usual places, and checks that the known days come back.
Usage: survey.py [DIARIES [ACTIVITIES]]
"""
import collections, csv, decimal, json, os, random, subprocess, sys, time

diary_count = int(sys.argv[1]) if len(sys.argv) > 1 else 4000
activity_count = int(sys.argv[2]) if len(sys.argv) > 2 else 50
rng = random.Random(1)

# The places lie along one road, so stopping on the way never saves travel.
positions = {f"place{n}": position for n, position in enumerate([0, 0, 1, 1, 2, 3, 4, 6])}
places = list(positions)
modes = ["walk", "bus", "car"]
allowed = {f"act{n}": rng.sample(places, rng.randint(1, 3)) for n in range(activity_count)}
doings = [(activity, place) for activity in allowed for place in allowed[activity]]
usual_length = {activity: rng.randint(2, 12) for activity in allowed}
followers = {doing: rng.sample([d for d in doings if d != doing], 5) for doing in doings}


def required_slots(origin, destination):
    return abs(positions[origin] - positions[destination])


def clock(slot):
    return "%02d:%02d" % divmod((slot + 24) % 144 * 10, 60)


def make_day():
    day, doing = [], rng.choice(doings[:5])
    while len(day) < 144:
        day += [doing] * (usual_length[doing[0]] + rng.randint(-1, 2))
        following = rng.choice(followers[doing])
        day += [(rng.choice(modes), "")] * required_slots(doing[1], following[1])
        doing = following
    return day[:144]


def hide_parts(day):
    """Blanks up to three stretches of up to two hours, or just their activities or places."""
    day = list(day)
    for _ in range(rng.randint(1, 3)):
        start, keeps = rng.randrange(144), rng.choice(["", "", "", "activity", "place"])
        for slot in range(start, min(start + rng.randint(1, 12), 144)):
            activity, place = day[slot]
            day[slot] = (activity if keeps == "activity" else "", place if keeps == "place" else "")
    return day


def read(name):
    with open(f"results/{name}", newline="") as file:
        yield from csv.DictReader(file)


truth = {f"d{n}": make_day() for n in range(diary_count)}
recorded = {id: hide_parts(day) if rng.random() < 0.4 else day for id, day in truth.items()}
recorded["d0"] = [("", "")] * 144  # The largest gap that there can be.
too_far = [d for d in doings if d[1] == places[0]][:1] + [d for d in doings if d[1] == places[-1]][:1]
recorded["rushed"] = [too_far[0]] * 60 + [("", "")] * 5 + [too_far[1]] * 79
groups = {id: f"group{n % 20}" for n, id in enumerate(recorded)}
weights = {id: decimal.Decimal(f"{rng.uniform(100, 9000):.6f}") for id in recorded}


def write_inputs(days, **more_rules):
    with open("rules.json", "w") as file:
        json.dump({
            "day_starts": "04:00", "places": places, "activities": allowed,
            "travel_activities": modes,
            "travel_minutes": {a: {b: 10 * required_slots(a, b) for b in places} for a in places},
            **more_rules,
        }, file)
    with open("diaries.csv", "w") as file:
        file.write("diary,start,end,activity,place,group,weight\n")
        for id, day in days.items():
            for slot, (activity, place) in enumerate(day):
                file.write(f"{id},{clock(slot)},{clock(slot + 1)},{activity},{place},")
                file.write(f"{groups[id]},{weights[id]}\n" if slot == 0 else ",\n")


def run(*options):
    started = time.time()
    command = [os.environ["PROGRAM"], *options, "rules.json", "diaries.csv", "results"]
    subprocess.run(command, check=True)
    print(f"It took {time.time() - started:.1f} s")

    # Every other day was valid before parts of it were hidden, so it has a valid filling.
    reviews = [(row["diary"], row["start"], row["end"]) for row in read("review.csv")]
    assert reviews == [("rushed", "14:00", "14:50")], reviews


def read_likeliest():
    slot_at = {clock(slot): slot for slot in range(144)}
    likeliest = collections.defaultdict(list)
    for row in read("likeliest.csv"):
        day = likeliest[row["diary"]]
        assert slot_at[row["start"]] == len(day), row
        day += [(row["activity"], row["place"])] * ((slot_at[row["end"]] or 144) - len(day))
    return likeliest


write_inputs(recorded)
run()
likeliest = read_likeliest()
assert likeliest["rushed"] == recorded["rushed"]
for id in truth:
    assert len(likeliest[id]) == 144, id
    travelled, last_seen = 0, {}
    for before, (activity, place) in zip(recorded[id], likeliest[id]):
        assert before[0] in ("", activity) and before[1] in ("", place), id
        if activity in modes:
            assert place == "", id
            travelled += 1
            continue
        assert place in allowed[activity], id
        assert all(travelled - then >= required_slots(p, place) for p, then in last_seen.items()), id
        last_seen[place] = travelled

totals, hidden, imputed = collections.Counter(), collections.Counter(), collections.Counter()
for row in read("minutes.csv"):
    id, activity, own = row["diary"], row["activity"], int(row["recorded_minutes"])
    expected = decimal.Decimal(row["expected_minutes"])
    assert expected >= own, row
    totals[id] += expected
    if id in truth and recorded[id] is not truth[id]:
        assert own == 10 * sum(slot[0] == activity for slot in recorded[id]), row
        hidden[id, activity] = 10 * sum(slot[0] == activity for slot in truth[id]) - own
        imputed[id, activity] = float(expected - own)
assert totals == {id: 1440 for id in recorded}

# Guessing at random would put nearly all the hidden minutes in the wrong activity.
recovered = sum(min(hidden[key], imputed[key]) for key in hidden) / sum(hidden.values())
print(f"{recovered:.0%} of the hidden minutes went to the right activity")
assert recovered > 0.7

run("--period", "120", "--by", "group", "--weight", "weight")
sums, wholes, day_totals = collections.Counter(), collections.Counter(), collections.Counter()
for row in read("minutes.csv"):
    weighted = weights[row["diary"]] * decimal.Decimal(row["expected_minutes"])
    for group in ["", groups[row["diary"]]]:
        sums[group, row["activity"]] += weighted
for id, weight in weights.items():
    wholes.update({"": weight, groups[id]: weight})
for row in read("means.csv"):
    group, mean = row["group"], decimal.Decimal(row["mean_minutes"])
    assert 100 * abs(mean * wholes[group] - sums[group, row["activity"]]) < wholes[group], row
    day_totals[group] += mean
assert day_totals == {group: 1440 for group in wholes}

usual = {activity: places[-1] for activity, places in allowed.items()}
rushed = {"rushed": recorded["rushed"]}  # It's only rushed if its places are written.
write_inputs({
    id: [(activity, "" if place == usual.get(activity) else place) for activity, place in day]
    for id, day in truth.items()
} | rushed, usual_places=usual)
run("--period", "120", "--by", "group", "--weight", "weight")
assert read_likeliest() == truth | rushed
