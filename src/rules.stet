// The analyst's rules: where each activity can happen, and which changes of place require travel.
import json { Json }
import ./day { ActivityId, DayClock, Doing, PlaceId, Slot, Time, minutes_per_day, slot_minutes }
import ./travel { Journeys, Shortcut }
import ./validity { fits, is_allowed }

// Travel happens between places, so it has none of its own.
pub data Activity {
  name: Text,
  is_travel: Bool,
  places: List<PlaceId>,
  usual_place: PlaceId? = none,
} where usual_place is not some(place) or places.has(place)

pub data Rules {
  clock: DayClock,
  places: List<Text>,
  activities: List<Activity>,
  journeys: Journeys,
}

pub data RulesError { message: Text }

// A diary's cells are trimmed, so a name with spaces around it could never match one.
type Name = Text
  where not it.is_empty() and it == it.trim(), "can't be empty or have spaces around it"

type JourneyMinutes = Int where 0 <= it <= minutes_per_day

data RulesFile {
  day_starts: Text,
  places: List<Name>,
  activities: Map<Name, List<Name>>,
  travel_activities: List<Name>,
  travel_minutes: Map<Name, Map<Name, JourneyMinutes>>,

  // Any name and value are read here, so that the message about a wrong one can show them both.
  usual_places: Map<Text, json.Tree> = Map(),
}

RulesFile is Json

pub fn Rules.parse(source: [u8]) -> Rules fails RulesError {
  file = json.decode_strict<RulesFile>(source) catch e { fail RulesError { message: "{e}" } }
  clock = DayClock.starting_at(file.day_starts) else fail RulesError {
    message: "day_starts has to be a time in tens of minutes, such as 04:00",
  }

  refuse_repeats("place", file.places)
  refuse_repeats("activity", file.activities.keys() + file.travel_activities)
  Rules {
    clock,
    places: file.places,
    activities: read_activities(file),
    journeys: read_journeys(file),
  }
}

pub fn Rules.find_activity(self, name: Str) -> ActivityId? {
  @activities.find_where(activity => activity.name == name)
}

pub fn Rules.find_place(self, name: Str) -> PlaceId? { @places.find_where(place => place == name) }

pub fn Rules.allows(self, doing: Doing) -> Bool {
  match doing {
    :at(activity, place) => @activities[activity].places.has(place)
    :travel(activity) => @activities[activity].is_travel
  }
}

// Whether the wholly recorded slots have an activity in the wrong place, or too little travel.
pub fn Rules.is_broken_by(self, recorded: [Slot]) -> Bool {
  recorded.any(slot => slot is :known(doing) and not @allows(doing))
    or recorded.split_where(slot => slot is not :known(_)).any(run => not @journeys.allows(run))
}

// Every activity in every place where it can happen, in the order of the rules file.
pub fn Rules.allowed(self) -> List<Doing> {
  claim every doing: Doing { result.has(doing) == is_allowed(self, doing) }

  var doings = List<Doing>()
  for id, activity in @activities {
    if activity.is_travel { doings.push(:travel(id)) }
    for place in activity.places { doings.push(:at(id, place)) }
  }

  doings
}

// What someone may have been doing in this slot. What they recorded stands, whatever the rules say.
pub fn Rules.choices(self, slot: Slot) -> List<Doing> {
  claim every doing: Doing { result.has(doing) == fits(self, slot, doing) }

  if slot is :known(doing) { return [doing] }
  @allowed().filter(doing => doing.agrees_with(slot))
}

fn refuse_repeats(noun: Str, names: [Name]) {
  var seen = Set<Text>()
  for name in names {
    if seen.has(name) {
      fail RulesError { message: "the {noun} \"{name}\" is listed twice" }
    }

    seen.add(name)
  }
}

fn RulesFile.place(self, name: Str) -> PlaceId {
  @places.find_where(place => place == name)
    else fail RulesError { message: "\"{name}\" isn't one of the places" }
}

fn read_activities(file: RulesFile) -> List<Activity> {
  var activities = List<Activity>()
  for name, places in file.activities {
    if places.is_empty() {
      fail RulesError { message: "the activity \"{name}\" has no place" }
    }

    refuse_repeats("place", places)
    activities.push(Activity { name, is_travel: false, places: places.map(at => file.place(at)) })
  }

  for name in file.travel_activities {
    activities.push(Activity { name, is_travel: true, places: [] })
  }

  for name, value in file.usual_places {
    mistake = "\"{name}\" can't have the usual place {value.json()}"
    edit activity = activities.first_where(activity => activity.name == name)
      else fail RulesError { message: "{mistake}: there's no such activity" }
    if activity.is_travel {
      fail RulesError { message: "{mistake}: travel has no place" }
    }

    place = activity.places.first_where(place => value.as_text() == file.places[place])
      else fail RulesError { message: "{mistake}: that isn't one of its places" }
    activity.usual_place = place
  }

  activities
}

fn read_journeys(file: RulesFile) -> Journeys {
  var slots = List.filled(file.places.size, List.filled(file.places.size, Time(0)))
  for origin, destinations in file.travel_minutes {
    from = file.place(origin)
    for destination, minutes in destinations {
      to = file.place(destination)
      if from == to and minutes > 0 {
        fail RulesError { message: "staying at \"{origin}\" can't require travel" }
      }

      slots[from][to] = minutes.ceil_div(slot_minutes)
      has_own_way_back = file.travel_minutes.get(destination) is some(back) and back.has(origin)
      if not has_own_way_back { slots[to][from] = slots[from][to] }
    }
  }

  Journeys.new(slots) catch Shortcut { from, via, to } {
    direct = slots[from][to] * slot_minutes
    indirect = (slots[from][via] + slots[via][to]) * slot_minutes
    fail RulesError {
      message: "\"{file.places[from]}\" to \"{file.places[to]}\" requires {direct} minutes of "
        + "travel, but only {indirect} by way of \"{file.places[via]}\"",
    }
  }
}
