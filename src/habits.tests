import random
import ./samples {
  bus, day_of, eat, example_diaries, example_rules, garden, home, is_near, leisure, office, shop,
  shopping, sleep, work,
}
import ./worlds { random_world }

fn diaries_of(days: [Str]) -> List<Diary> {
  days.map(letters => Diary { id: letters, slots: day_of(letters) })
}

fn learn_from(days: [Str]) -> Habits { Habits.learn(example_rules(), diaries_of(days)) }

fn chance(weight: Weight) -> F64 { weight.share_of(Weight.one()) }

fn Habits.chance_of(self, from: Doing, to: Doing, period: Size = 0) -> F64 {
  chance(@periods[period].successions[@kind_of(from)].value[@kind_of(to)])
}

// Of the 6 episodes, 4 are sleep and 2 are meals. The rules allow 10 kinds, so the imagined episode
// has 16 shares, less those of the kind that it follows: 5 for sleep, 3 for a meal and 1 for work.
test "successions, worked out by hand" {
  habits = learn_from(["sees", "seees"])
  expect is_near(habits.chance_of(:at(sleep, home), :at(eat, home)), (2.0 + 3.0 / 11.0) / 3.0)
  expect is_near(habits.chance_of(:at(eat, home), :at(sleep, home)), (2.0 + 5.0 / 13.0) / 3.0)
  expect is_near(habits.chance_of(:at(eat, home), :travel(bus)), 1.0 / 13.0 / 3.0)
  expect is_near(habits.chance_of(:at(work, office), :at(sleep, home)), 5.0 / 15.0)
  expect habits.chance_of(:at(eat, home), :at(eat, home)) == 0.0
  expect is_near(chance(habits.openings[0]), (2.0 + 5.0 / 16.0) / 3.0)
}

// The meals stopped twice and went on 3 times, so overall the chance of stopping is 2.5 / 6.
test "lengths, worked out by hand" {
  meals = learn_from(["sees", "seees"]).periods[0].lengths[eat]
  overall = 2.5 / 6.0
  (first, second, third) = (overall / 3.0, (1.0 + overall) / 3.0, (1.0 + overall) / 2.0)
  fourth_reached = (1.0 - first) * (1.0 - second) * (1.0 - third)
  expect is_near(chance(meals.exactly[1]), first)
  expect is_near(chance(meals.exactly[2]), (1.0 - first) * second)
  expect is_near(chance(meals.at_least[4]), fourth_reached)
  expect is_near(chance(meals.exactly[4]), fourth_reached * overall)
}

// Both days open with 31 slots of sleep. Their later sleeps went on 219 times and never stopped, so
// overall the chance of stopping is 0.5 / 220, and both got past each length that's used here.
test "the first episode's lengths, worked out by hand" {
  sleeps = learn_from(["sees", "seees"]).opening_lengths[sleep]
  later = 0.5 / 220.0 / 3.0
  (early, usual) = (later / 3.0, (2.0 + later) / 3.0)
  usual_reached = (1.0 - early).powi(30)
  expect is_near(chance(sleeps.exactly[1]), early)
  expect is_near(chance(sleeps.at_least[31]), usual_reached)
  expect is_near(chance(sleeps.exactly[31]), usual_reached * usual)
  expect is_near(chance(sleeps.exactly[32]), usual_reached * (1.0 - usual) * later)
}

test "an activity that never opened a day has its later lengths there" {
  habits = learn_from(["sees", "seees"])
  expect habits.opening_lengths[eat] == habits.periods[0].lengths[eat]
}

// No meal came later, so the first one leans on even odds at every length.
test "an episode that takes the whole day isn't seen to stop" {
  meals = learn_from(["e"]).opening_lengths[eat]
  expect is_near(chance(meals.at_least[144]), F64(0.75).powi(143))
  expect is_near(chance(meals.exactly[144]), F64(0.75).powi(143) * 0.5)
}

// Each day has 31 slots of sleep, a meal, and 111 slots of sleep that the day's end cuts short.
test "the ends of the day don't count as the ends of a sleep" {
  habits = learn_from(List.filled(20, "sees"[..]))
  expect chance(habits.opening_lengths[sleep].exactly[31]) > 0.9
  expect chance(habits.periods[0].lengths[sleep].exactly[31]) < 0.001
  expect chance(habits.periods[0].lengths[sleep].exactly[111]) < 0.001
}

test "the chances of an activity's lengths add up to one" {
  habits = Habits.learn(example_rules(), example_diaries())
  for lengths in habits.periods[0].lengths + habits.opening_lengths {
    var total = lengths.at_least[144]
    for length in 1..144 { total = total.plus(lengths.exactly[length]) }
    expect is_near(chance(total), 1.0)
  }
}

fn total_chance(weights: [Weight]) -> F64 { weights.sum(weight => chance(weight)) }

// The second diary has sleep at the office, which the rules don't allow.
test "a day opens with something, and something follows a sleep" {
  habits = learn_from([each("sees", "szs")])
  expect is_near(
    total_chance(habits.periods[0].successions[habits.kind_of(:at(sleep, home))].value),
    1.0,
  )
  expect is_near(total_chance(habits.openings), 1.0)
}

type Pick = Int where 0 <= it < 9

// A world's rules seldom allow all that these diaries have.
test "under any rules and complete diaries, the chances of what comes next add up to one" (
  seed: u64,
  days: [List<Pick>; 3],
) {
  var rng = random.new(seed)
  diaries = days.map(picks => {
    var letters = "s"
    for pick in picks { letters.push("selgwpfbz"[pick]) }
    Diary { id: letters, slots: day_of(letters, start: 0) }
  })

  all_day = Habits.learn(random_world(edit rng).rules(), diaries)
  by_period = all_day.by_period(diaries, 60)
  for habits in [
    all_day,
    by_period,
    all_day.for_group(diaries[..1]),
    by_period.for_group(diaries[1..]),
  ] {
    expect is_near(total_chance(habits.openings), 1.0)
    for period in habits.periods {
      for chances in period.successions { expect is_near(total_chance(chances.value), 1.0) }
    }
  }
}

test "a diary with a gap teaches nothing, even if it breaks the rules" {
  alone = learn_from(["sees"])
  beside = learn_from(["sees", "sppEps", "sz.s"])
  expect beside.periods[0].lengths == alone.periods[0].lengths
  expect beside.opening_lengths == alone.opening_lengths
  expect beside.periods[0].successions[..10].map(row => Frozen.of(copy row.value[..10]))
    == alone.periods[0].successions
  expect beside.doings == alone.doings + [Doing.at(sleep, office)]
  expect beside.kind_of(:at(shopping, shop)) == 5
}

test "where the rules allow just one kind, a recorded one that breaks them can still follow it" {
  rules = Rules.parse("""
    \{
      "day_starts": "04:00",
      "places": ["home", "garden", "office"],
      "activities": \{ "sleep": ["home"] },
      "travel_activities": [],
      "travel_minutes": \{}
    }
    """)
  diaries = [Diary { id: "a", slots: day_of("s") }, Diary { id: "b", slots: day_of("s.z") }]
  expect Habits.learn(rules, diaries).chance_of(:at(sleep, home), :at(sleep, office)) == 1.0
}

// Of the 4 episodes, 2 are sleep, and there's one of leisure in each place.
test "the same activity in a new place is a new episode" {
  habits = learn_from(["slgs"])
  expect is_near(
    habits.chance_of(:at(leisure, home), :at(leisure, garden)),
    (1.0 + 2.0 / 12.0) / 2.0,
  )
  expect is_near(chance(habits.periods[0].lengths[leisure].exactly[1]), (2.0 + 2.5 / 3.0) / 3.0)
}

// It has sleep at the office, and no travel there or back.
test "a complete diary is learned from even if it breaks the rules" {
  habits = learn_from(["szs"])
  expect is_near(habits.chance_of(:at(sleep, home), :at(sleep, office)), (1.0 + 2.0 / 11.0) / 2.0)
}

fn learn_by_period(days: [Str], minutes: PeriodMinutes) -> Habits {
  learn_from(days).by_period(diaries_of(days), minutes)
}

// Both meals begin in slot 31. Periods of 30 minutes divide the day at slots 30 and 33, so one
// sleep begins in the meals' period, and the other day's leisure begins in the next.
test "a succession belongs to its later episode's period, worked out by hand" {
  days = ["ses", "seel"]
  (habits, meal, bed) = (learn_by_period(days, 30), Doing.at(eat, home), Doing.at(sleep, home))
  wider = learn_from(days).chance_of(meal, bed)
  expect is_near(habits.chance_of(meal, bed, period: 10), (1.0 + wider) / 2.0)
  expect is_near(habits.chance_of(meal, bed, period: 11), wider / 2.0)
  expect habits.chance_of(meal, bed, period: 9) == wider
  expect habits.chance_of(meal, meal, period: 10) == 0.0
}

// One meal begins in slot 32 and runs on into the next period, where the other begins.
test "an episode's lengths belong to the period where it begins, worked out by hand" {
  days = ["ssees", "ssses"]
  habits = learn_by_period(days, 30)
  wider = chance(learn_from(days).periods[0].lengths[eat].exactly[1])
  expect is_near(chance(habits.period_at(32).lengths[eat].exactly[1]), wider / 2.0)
  expect is_near(chance(habits.period_at(33).lengths[eat].exactly[1]), (1.0 + wider) / 2.0)
  expect chance(habits.period_at(36).lengths[eat].exactly[1]) == wider
}

test "the day's first episode is in no period" {
  (all_day, habits) = (learn_from(["sees", "ses"]), learn_by_period(["sees", "ses"], 120))
  expect habits.openings == all_day.openings and habits.opening_lengths == all_day.opening_lengths
  expect habits.periods[0] == all_day.periods[0]
}

test "one period is learned again too, and not from a diary with a gap" {
  (meal, bed) = (Doing.at(eat, home), Doing.at(sleep, home))
  wider = learn_from(["ses"]).chance_of(meal, bed)
  expect is_near(learn_by_period(["ses", "ses.s"], 1440).chance_of(meal, bed), (1.0 + wider) / 2.0)
}

test "a group learns its first episode again, leaning on the survey's, worked out by hand" {
  survey = learn_from(["ses", "sses", "els"])
  group = survey.for_group(diaries_of(["ses", "els"]))
  expect is_near(chance(group.openings[0]), (1.0 + chance(survey.openings[0])) / 3.0)
  wider = chance(survey.opening_lengths[sleep].exactly[1])
  expect is_near(chance(group.opening_lengths[sleep].exactly[1]), wider / 2.0)
}

test "a group's period leans on the survey's same period, worked out by hand" {
  (meal, bed) = (Doing.at(eat, home), Doing.at(sleep, home))
  survey = learn_by_period(["ses", "sel", "seees"], 30)
  group = survey.for_group(diaries_of(["ses"]))
  expect is_near(group.chance_of(meal, bed, 10), (1.0 + survey.chance_of(meal, bed, 10)) / 2.0)
  expect group.chance_of(meal, bed, 11) == survey.chance_of(meal, bed, 11)
}

test "a group with no complete diary has the survey's chances" {
  survey = learn_by_period(["ses", "s.ls"], 120)
  expect survey.for_group(diaries_of(["s.ls"])) == survey
}

// A chance of zero would rule out fillings that the rules allow.
test "no period or group makes anything impossible, however many diaries agree" {
  days = List.filled(500, "sees"[..])
  habits = learn_by_period(days, each(120, 1440)).for_group(diaries_of(days))
  expect habits.openings.all(opening => not opening.is_zero())
  for period in habits.periods {
    for before, chances in period.successions {
      for kind, next in chances.value { expect next.is_zero() == (kind == before) }
    }

    for lengths in period.lengths + habits.opening_lengths {
      expect (lengths.exactly[1..] + lengths.at_least).all(length => not length.is_zero())
    }
  }
}
