#!/usr/bin/env python3
"""Runs the built program, $PROGRAM, on a made-up survey with known days, some partly blanked.

Each of the three check_ functions at the end writes its own inputs and makes its own run.
Usage: survey.py [DIARIES [ACTIVITIES]]
"""
import collections, csv, decimal, json, os, random, subprocess, sys, time

diary_count = int(sys.argv[1]) if len(sys.argv) > 1 else 4000
activity_count = int(sys.argv[2]) if len(sys.argv) > 2 else 50
rng = random.Random(1)
all_options = ["--period", "120", "--by", "group", "--weight", "weight"]

# `truth` has each day as it was lived, and `recorded` as it was written. All are by diary id.
Survey = collections.namedtuple("Survey", "truth recorded groups weights")

# The places lie along one road, so stopping on the way never saves travel.
positions = {f"place{n}": position for n, position in enumerate([0, 0, 1, 1, 2, 3, 4, 6])}
places = list(positions)
modes = ["walk", "bus", "car"]
allowed = {f"act{n}": rng.sample(places, rng.randint(1, 3)) for n in range(activity_count)}
doings = [(activity, place) for activity in allowed for place in allowed[activity]]
usual_length = {activity: rng.randint(2, 12) for activity in allowed}
followers = {doing: rng.sample([d for d in doings if d != doing], 5) for doing in doings}


def required_slots(origin, destination):
    return abs(positions[origin] - positions[destination])


def clock(slot):
    return "%02d:%02d" % divmod((slot + 24) % 144 * 10, 60)


def make_day():
    day, doing = [], rng.choice(doings[:5])
    while len(day) < 144:
        day += [doing] * (usual_length[doing[0]] + rng.randint(-1, 2))
        following = rng.choice(followers[doing])
        day += [(rng.choice(modes), "")] * required_slots(doing[1], following[1])
        doing = following
    return day[:144]


def hide_parts(day):
    """Blanks up to three stretches of up to two hours, or just their activities or places."""
    day = list(day)
    for _ in range(rng.randint(1, 3)):
        start, kept = rng.randrange(144), rng.choice(["", "", "", "activity", "place"])
        for slot in range(start, min(start + rng.randint(1, 12), 144)):
            activity, place = day[slot]
            day[slot] = (activity if kept == "activity" else "", place if kept == "place" else "")
    return day


def make_survey():
    """Besides the known days it has one, "rushed", whose gap is too short for its journey."""
    truth = {f"d{n}": make_day() for n in range(diary_count)}
    recorded = {id: hide_parts(day) if rng.random() < 0.4 else day for id, day in truth.items()}
    recorded["d0"] = [("", "")] * 144  # The largest gap that there can be.
    near, far = (next(d for d in doings if d[1] == place) for place in [places[0], places[-1]])
    recorded["rushed"] = [near] * 60 + [("", "")] * 5 + [far] * 79
    groups = {id: f"group{n % 20}" for n, id in enumerate(recorded)}
    weights = {id: decimal.Decimal(f"{rng.uniform(100, 9000):.6f}") for id in recorded}
    return Survey(truth, recorded, groups, weights)


def read(name):
    with open(f"results/{name}", newline="") as file:
        yield from csv.DictReader(file)


def write_inputs(survey, days, **more_rules):
    with open("rules.json", "w") as file:
        json.dump({
            "day_starts": "04:00", "places": places, "activities": allowed,
            "travel_activities": modes,
            "travel_minutes": {a: {b: 10 * required_slots(a, b) for b in places} for a in places},
            **more_rules,
        }, file)
    with open("diaries.csv", "w") as file:
        file.write("diary,start,end,activity,place,group,weight\n")
        for id, day in days.items():
            for slot, (activity, place) in enumerate(day):
                file.write(f"{id},{clock(slot)},{clock(slot + 1)},{activity},{place},")
                file.write(f"{survey.groups[id]},{survey.weights[id]}\n" if slot == 0 else ",\n")


def run(*options):
    started = time.time()
    command = [os.environ["PROGRAM"], *options, "rules.json", "diaries.csv", "results"]
    subprocess.run(command, check=True)
    print(f"It took {time.time() - started:.1f} s")

    # Every other day was valid before parts of it were hidden, so it has a valid filling.
    reviews = [(row["diary"], row["start"], row["end"]) for row in read("review.csv")]
    assert reviews == [("rushed", "14:00", "14:50")], reviews


def read_likeliest():
    slot_at = {clock(slot): slot for slot in range(144)}
    likeliest = collections.defaultdict(list)
    for row in read("likeliest.csv"):
        day = likeliest[row["diary"]]
        assert slot_at[row["start"]] == len(day), row
        day += [(row["activity"], row["place"])] * ((slot_at[row["end"]] or 144) - len(day))
    return likeliest


def assert_follows_rules(id, recorded, likeliest):
    assert len(likeliest) == 144, id
    travelled, last_seen = 0, {}
    for before, (activity, place) in zip(recorded, likeliest):
        assert before[0] in ("", activity) and before[1] in ("", place), id
        if activity in modes:
            assert place == "", id
            travelled += 1
            continue
        assert place in allowed[activity], id
        assert all(travelled - then >= required_slots(p, place) for p, then in last_seen.items()), id
        last_seen[place] = travelled


def assert_recovers_hidden_minutes(truth, recorded):
    totals, hidden, imputed = collections.Counter(), collections.Counter(), collections.Counter()
    for row in read("minutes.csv"):
        id, activity, own = row["diary"], row["activity"], int(row["recorded_minutes"])
        expected = decimal.Decimal(row["expected_minutes"])
        assert expected >= own, row
        totals[id] += expected
        if id in truth and recorded[id] is not truth[id]:
            assert own == 10 * sum(slot[0] == activity for slot in recorded[id]), row
            hidden[id, activity] = 10 * sum(slot[0] == activity for slot in truth[id]) - own
            imputed[id, activity] = float(expected - own)
    assert totals == {id: 1440 for id in recorded}

    # Guessing at random would put nearly all the hidden minutes in the wrong activity.
    recovered = sum(min(hidden[key], imputed[key]) for key in hidden) / sum(hidden.values())
    print(f"{recovered:.0%} of the hidden minutes went to the right activity")
    assert recovered > 0.7


def check_filling(survey):
    """The likeliest days follow the rules, and the expected minutes recover the hidden ones."""
    write_inputs(survey, survey.recorded)
    run()
    likeliest = read_likeliest()
    assert likeliest["rushed"] == survey.recorded["rushed"]
    for id in survey.truth:
        assert_follows_rules(id, survey.recorded[id], likeliest[id])
    assert_recovers_hidden_minutes(survey.truth, survey.recorded)


def check_means(survey):
    """With all three options, means.csv has the weighted means of minutes.csv."""
    write_inputs(survey, survey.recorded)
    run(*all_options)
    sums, wholes, day_totals = collections.Counter(), collections.Counter(), collections.Counter()
    for row in read("minutes.csv"):
        weighted = survey.weights[row["diary"]] * decimal.Decimal(row["expected_minutes"])
        for group in ["", survey.groups[row["diary"]]]:
            sums[group, row["activity"]] += weighted
    for id, weight in survey.weights.items():
        wholes.update({"": weight, survey.groups[id]: weight})
    for row in read("means.csv"):
        group, mean = row["group"], decimal.Decimal(row["mean_minutes"])
        assert 100 * abs(mean * wholes[group] - sums[group, row["activity"]]) < wholes[group], row
        day_totals[group] += mean
    assert day_totals == {group: 1440 for group in wholes}


def check_usual_places(survey):
    """When just the usual places are left out, the known days come back."""
    usual = {activity: places[-1] for activity, places in allowed.items()}
    terse = {
        id: [(activity, "" if place == usual.get(activity) else place) for activity, place in day]
        for id, day in survey.truth.items()
    }
    rushed = {"rushed": survey.recorded["rushed"]}  # It's only rushed if its places are written.
    write_inputs(survey, terse | rushed, usual_places=usual)
    run(*all_options)
    assert read_likeliest() == survey.truth | rushed


def main():
    survey = make_survey()
    check_filling(survey)
    check_means(survey)
    check_usual_places(survey)


main()
