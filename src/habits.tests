import random
import ./samples {
  bus, day_of, eat, example_diaries, example_rules, garden, home, is_near, leisure, office, shop,
  shopping, sleep, work,
}
import ./worlds { random_world }

fn learn_from(days: [Str]) -> Habits {
  Habits.learn(example_rules(), days.map(letters => Diary { id: letters, slots: day_of(letters) }))
}

fn chance(weight: Weight) -> F64 { weight.share_of(Weight.one()) }

fn Habits.chance_of(self, from: Doing, to: Doing) -> F64 {
  chance(@successions[@kind_of(from)][@kind_of(to)])
}

// Of the 6 episodes, 4 are sleep and 2 are meals. The rules allow 10 kinds, so the imagined episode
// has 16 shares, less those of the kind that it follows: 5 for sleep, 3 for a meal and 1 for work.
test "successions, worked out by hand" {
  habits = learn_from(["sees", "seees"])
  expect is_near(habits.chance_of(:at(sleep, home), :at(eat, home)), (2.0 + 3.0 / 11.0) / 3.0)
  expect is_near(habits.chance_of(:at(eat, home), :at(sleep, home)), (2.0 + 5.0 / 13.0) / 3.0)
  expect is_near(habits.chance_of(:at(eat, home), :travel(bus)), 1.0 / 13.0 / 3.0)
  expect is_near(habits.chance_of(:at(work, office), :at(sleep, home)), 5.0 / 15.0)
  expect habits.chance_of(:at(eat, home), :at(eat, home)) == 0.0
  expect is_near(chance(habits.openings[0]), (2.0 + 5.0 / 16.0) / 3.0)
}

// The meals stopped twice and went on 3 times, so overall the chance of stopping is 2.5 / 6.
test "lengths, worked out by hand" {
  meals = learn_from(["sees", "seees"]).lengths[eat]
  overall = 2.5 / 6.0
  (first, second, third) = (overall / 3.0, (1.0 + overall) / 3.0, (1.0 + overall) / 2.0)
  fourth_reached = (1.0 - first) * (1.0 - second) * (1.0 - third)
  expect is_near(chance(meals.exactly[1]), first)
  expect is_near(chance(meals.exactly[2]), (1.0 - first) * second)
  expect is_near(chance(meals.at_least[4]), fourth_reached)
  expect is_near(chance(meals.exactly[4]), fourth_reached * overall)
}

// Both days open with 31 slots of sleep. Their later sleeps went on 219 times and never stopped, so
// overall the chance of stopping is 0.5 / 220, and both got past each length that's used here.
test "the first episode's lengths, worked out by hand" {
  sleeps = learn_from(["sees", "seees"]).opening_lengths[sleep]
  later = 0.5 / 220.0 / 3.0
  (early, usual) = (later / 3.0, (2.0 + later) / 3.0)
  usual_reached = (1.0 - early).powi(30)
  expect is_near(chance(sleeps.exactly[1]), early)
  expect is_near(chance(sleeps.at_least[31]), usual_reached)
  expect is_near(chance(sleeps.exactly[31]), usual_reached * usual)
  expect is_near(chance(sleeps.exactly[32]), usual_reached * (1.0 - usual) * later)
}

test "an activity that never opened a day has its later lengths there" {
  habits = learn_from(["sees", "seees"])
  expect habits.opening_lengths[eat] == habits.lengths[eat]
}

// No meal came later, so the first one leans on even odds at every length.
test "an episode that takes the whole day isn't seen to stop" {
  meals = learn_from(["e"]).opening_lengths[eat]
  expect is_near(chance(meals.at_least[144]), F64(0.75).powi(143))
  expect is_near(chance(meals.exactly[144]), F64(0.75).powi(143) * 0.5)
}

// Each day has 31 slots of sleep, a meal, and 111 slots of sleep that the day's end cuts short.
test "the ends of the day don't count as the ends of a sleep" {
  habits = learn_from(List.filled(20, "sees"[..]))
  expect chance(habits.opening_lengths[sleep].exactly[31]) > 0.9
  expect chance(habits.lengths[sleep].exactly[31]) < 0.001
  expect chance(habits.lengths[sleep].exactly[111]) < 0.001
}

test "the chances of an activity's lengths add up to one" {
  habits = Habits.learn(example_rules(), example_diaries())
  for lengths in habits.lengths + habits.opening_lengths {
    var total = lengths.at_least[144]
    for length in 1..144 { total = total.plus(lengths.exactly[length]) }
    expect is_near(chance(total), 1.0)
  }
}

fn total_chance(weights: [Weight]) -> F64 { weights.sum(weight => chance(weight)) }

// The second diary has sleep at the office, which the rules don't allow.
test "a day opens with something, and something follows a sleep" {
  habits = learn_from([each("sees", "szs")])
  expect is_near(total_chance(habits.successions[habits.kind_of(:at(sleep, home))]), 1.0)
  expect is_near(total_chance(habits.openings), 1.0)
}

type Pick = Int where 0 <= it < 9

// A world's rules seldom allow all that these diaries have.
test "under any rules and complete diaries, the chances of what comes next add up to one" (
  seed: u64,
  days: [List<Pick>; 3],
) {
  var rng = random.new(seed)
  diaries = days.map(picks => {
    var letters = "s"
    for pick in picks { letters.push("selgwpfbz"[pick]) }
    Diary { id: letters, slots: day_of(letters, start: 0) }
  })

  habits = Habits.learn(random_world(edit rng).rules(), diaries)
  expect is_near(total_chance(habits.openings), 1.0)
  for chances in habits.successions { expect is_near(total_chance(chances), 1.0) }
}

test "a diary with a gap teaches nothing, even if it breaks the rules" {
  alone = learn_from(["sees"])
  beside = learn_from(["sees", "sppEps", "sz.s"])
  expect beside.lengths == alone.lengths and beside.opening_lengths == alone.opening_lengths
  expect beside.successions[..10].map(row => copy row[..10]) == alone.successions
  expect beside.doings == alone.doings + [Doing.at(sleep, office)]
  expect beside.kind_of(:at(shopping, shop)) == 5
}

test "where the rules allow just one kind, a recorded one that breaks them can still follow it" {
  rules = Rules.parse("""
    \{
      "day_starts": "04:00",
      "places": ["home", "garden", "office"],
      "activities": \{ "sleep": ["home"] },
      "travel_activities": [],
      "travel_minutes": \{}
    }
    """)
  diaries = [Diary { id: "a", slots: day_of("s") }, Diary { id: "b", slots: day_of("s.z") }]
  expect Habits.learn(rules, diaries).chance_of(:at(sleep, home), :at(sleep, office)) == 1.0
}

// Of the 4 episodes, 2 are sleep, and there's one of leisure in each place.
test "the same activity in a new place is a new episode" {
  habits = learn_from(["slgs"])
  expect is_near(
    habits.chance_of(:at(leisure, home), :at(leisure, garden)),
    (1.0 + 2.0 / 12.0) / 2.0,
  )
  expect is_near(chance(habits.lengths[leisure].exactly[1]), (2.0 + 2.5 / 3.0) / 3.0)
}

// It has sleep at the office, and no travel there or back.
test "a complete diary is learned from even if it breaks the rules" {
  habits = learn_from(["szs"])
  expect is_near(habits.chance_of(:at(sleep, home), :at(sleep, office)), (1.0 + 2.0 / 11.0) / 2.0)
}
