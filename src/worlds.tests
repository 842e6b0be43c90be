// Sets of rules for tests, as plain tables. The oracle reads the tables, and the program reads the
// JSON that's written from them. All have the example's names, so `slots_of` suits each of them.
import random
import ./day { Doing, PeriodMinutes }
import ./diaries { Diary }
import ./model { Model }
import ./rules { Rules }
import ./samples {
  bus, day_of, eat, example_diaries, garden, home, leisure, office, shop, shopping, sleep, walk,
  work,
}

// `minutes[from][to]` is the travel that's required.
pub data World { allowed: List<Doing>, minutes: List<List<Int>> }

const place_names = ["home", "garden", "office", "shop"]
const activity_names = ["sleep", "eat", "work", "shopping", "leisure"]

pub const example_world = World {
  allowed: [
    :at(sleep, home),
    :at(eat, home),
    :at(eat, garden),
    :at(eat, office),
    :at(work, office),
    :at(shopping, shop),
    :at(leisure, home),
    :at(leisure, garden),
    :travel(walk),
    :travel(bus),
  ],
  minutes: [[0, 0, 30, 10], [0, 0, 30, 10], [30, 30, 0, 20], [10, 10, 20, 0]],
}

// Its journeys take up to 20 hours, and none takes as long as the way back.
pub const far_world = World {
  ..example_world,
  minutes: [[0, 0, 95, 1200], [10, 0, 95, 1200], [70, 70, 0, 1130], [400, 400, 330, 0]],
}

// Each activity gets one or two places, so some places may have none.
pub fn random_world(edit rng: random.Rng) -> World {
  var allowed = List<Doing>()
  for activity in 0..5 {
    for _ in 0..2 { allowed.push_unique(:at(activity, rng.below(4))) }
  }

  longest = [15, 45, 120, 400][rng.below(4)]
  var minutes = List.filled(4, List.filled(4, 0))
  for from in 0..4 {
    for to in 0..4 {
      if from != to and rng.below(6) > 0 { minutes[from][to] = rng.below(longest) }
    }
  }

  // The program refuses rules with a shortcut.
  for via in 0..4 {
    for from in 0..4 {
      for to in 0..4 {
        minutes[from][to] = min(minutes[from][to], minutes[from][via] + minutes[via][to])
      }
    }
  }

  World { allowed: allowed + [Doing.travel(walk), Doing.travel(bus)], minutes }
}

// Returns letters for a move between two anchors that has a gap of one or two slots. With its
// recorded travel, it's about as long as the journey: a little too short, exact, or a little over.
pub fn World.random_move(self, edit rng: random.Rng, from: Int, to: Int) -> Text {
  gaps = List.filled_by(1 + rng.below(2), _ => [".", ".", ".", ".", "E", "W", "H"][rng.below(7)])
  travel = max(@minutes[from][to].ceil_div(10) + rng.below(4) - 1 - gaps.size, 0)
  var parts = List.filled(travel, "b"[..])
  for gap in gaps { parts.insert(rng.below(parts.size + 1), gap) }
  anchor_at(from) + parts.join("") + anchor_at(to)
}

pub fn anchor_at(place: Int) -> Text { ["s", "g", "w", "p"][place] }

fn quoted(names: [Str]) -> Text { names.map(name => "\"{name}\"").join(", ") }

pub fn World.rules(self) -> Rules {
  activities = List.filled_by(5, activity => {
    places = @allowed.filter_map(doing => match doing {
      :at(what, place) if what == activity => place_names[place]
      else => none
    })

    "\"{activity_names[activity]}\": [{quoted(places)}]"
  })

  journeys = List.filled_by(4, from => {
    row = List.filled_by(4, to => "\"{place_names[to]}\": {@minutes[from][to]}")
    "\"{place_names[from]}\": \{{row.join(", ")}}"
  })

  json = """
    \{
      "day_starts": "04:00",
      "places": [{quoted(place_names)}],
      "activities": \{{activities.join(", ")}},
      "travel_activities": ["walk", "bus"],
      "travel_minutes": \{{journeys.join(", ")}}
    }
    """
  Rules.parse(json) catch e { panic("a world's rules are valid: {e.message}") }
}

// One diary here breaks the example's rules, so that a test's slots may too.
pub fn World.model(self, period: PeriodMinutes? = none) -> Model {
  Model.learn(@rules(), example_diaries() + [Diary { id: "odd", slots: day_of("sz.s") }], period)
}

test "the example's world has the example's rules" {
  expect example_world.rules() == samples.example_rules()
}
