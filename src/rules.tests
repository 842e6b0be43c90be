const example: [u8] = embed "../example/rules.json"

fn example_with(before: Str, after: Str) -> Rules { Rules.parse(example.replace(before, after)) }

fn refusal(before: Str, after: Str) -> Text {
  _ = example_with(before, after) catch e { return e.message }
  "accepted"
}

test "the example's activities and journeys" {
  rules = Rules.parse(example)
  expect rules.activities[1] == Activity { name: "eat", is_travel: false, places: [0, 1, 2] }
  expect rules.activities[6] == Activity { name: "bus", is_travel: true, places: [] }
  expect rules.find_activity("bus") == 6 and rules.find_place("shop") == 3
  expect rules.journeys.slots == [[0, 0, 3, 1], [0, 0, 3, 1], [3, 3, 0, 2], [1, 1, 2, 0]]
}

test "a journey is rounded up to whole slots, and may have its own way back" {
  rules = example_with(`{ "shop": 20 }`, `{ "shop": 21 }, "shop": { "office": 40 }`)
  expect rules.journeys.slots[2][3] == 3 and rules.journeys.slots[3][2] == 4
}

test "a way round the required travel is refused" {
  expect refusal(`"garden": { "office": 30, "shop": 10 },`, "")
    == `"home" to "office" requires 30 minutes of travel, but only 0 by way of "garden"`
}

test "mistakes in the rules are named" {
  expect refusal("04:00", "04:05").starts_with("day_starts has to be a time")
  expect refusal(`["shop"]`, `["mall"]`) == `"mall" isn't one of the places`
  expect refusal(`"shop": 20`, `"mall": 20`) == `"mall" isn't one of the places`
  expect refusal(`["shop"]`, "[]") == `the activity "shopping" has no place`
  expect refusal(`"office", "shop"]`, `"office", "home"]`) == `the place "home" is listed twice`
  expect refusal(`"bus"`, `"eat"`) == `the activity "eat" is listed twice`
  expect refusal(`"shop": 20`, `"office": 20`) == `staying at "office" can't require travel`
  expect refusal(`"shop": 20`, `"shop": -1`).contains("must be 0 to 1440")
  expect refusal(`"bus"`, `"bus "`).contains("spaces around it")
  expect refusal("travel_minutes", "travel_time").starts_with("line 12: the name at column 3")
  expect refusal(`"work":`, `"eat":`).ends_with(`line 7": appears twice`)
}

const last_field = `"travel_minutes"`

fn with_usual(places: Str) -> Text { "\"usual_places\": {places}, {last_field}" }

test "an activity may have a usual place, even if it's its only one" {
  rules = example_with(last_field, with_usual(`{ "eat": "garden", "work": "office" }`))
  expect rules.activities.map(activity => activity.usual_place)
    == [none, 1, 2, none, none, none, none]
}

test "an empty usual_places is the same as none" {
  expect example_with(last_field, with_usual("\{}")) == Rules.parse(example)
}

test "a wrong usual place is named, with its activity" {
  (activity, place, reason) = each(
    ("leisure", "office", "that isn't one of its places"),
    ("sleep", "garden", "that isn't one of its places"),
    ("sleep", "hotel", "that isn't one of its places"),
    ("sleep", "Home", "that isn't one of its places"),
    ("sleep", "", "that isn't one of its places"),
    ("bus", "home", "travel has no place"),
    ("nap", "home", "there's no such activity"),
    ("sleep ", "home", "there's no such activity"),
  )
  expect refusal(last_field, with_usual("\{ \"eat\": \"home\", \"{activity}\": \"{place}\" }"))
    == "\"{activity}\" can't have the usual place \"{place}\": {reason}"
}

test "an activity's usual place is just one name" {
  value = each(`["home"]`, "null", "0")
  expect refusal(last_field, with_usual("\{ \"eat\": {value} }"))
    == "\"eat\" can't have the usual place {value}: that isn't one of its places"
  expect refusal(last_field, with_usual(`{ "eat": "home", "eat": "garden" }`))
    .ends_with("appears twice")
}
