// How much travel each change of place requires.
import ./day { Doing, PlaceId, Slot, Time }

part proofs/travel

// `slots[from][to]` is the least number of slots that the journey takes.
pub type Journeys { pub readonly slots: List<List<Time>> }
  claim every row in @slots { row.size == @slots.size }
  claim every place, row in @slots { row.get(place) == 0 }

  // Stopping on the way never saves travel.
  claim every from in 0..@slots.size, via in 0..@slots.size, to in 0..@slots.size {
    @slots[from][to] <= @slots[from][via] + @slots[via][to]
  }

pub data Shortcut { from: PlaceId, via: PlaceId, to: PlaceId }

// Refuses a table with a shortcut, since a filling could use it to skip the required travel.
pub fn Journeys.new(take slots: List<List<Time>>) -> Journeys {
  require every row in slots { row.size == slots.size }
  require every place, row in slots { row[place] == 0 }

  for from in 0..slots.size {
    for via in 0..slots.size {
      for to in 0..slots.size {
        if slots[from][to] > slots[from][via] + slots[via][to] { fail Shortcut { from, via, to } }
      }
    }
  }

  Journeys { slots }
}

// For each place, the slots of travel that someone still needs before they can be there. This is
// all that the rest of a day has to know about its earlier places.
pub type Owed = List<Time>

// Someone whose earlier places aren't known may be anywhere.
pub fn Journeys.nothing_owed(self) -> Owed { List.filled(@slots.size, Time(0)) }

// Returns what's owed after one more slot, or none if they can't have reached its place yet.
pub fn Journeys.step(self, owed: Owed, doing: Doing) -> Owed? {
  claim (result is none) == is_too_soon(owed, doing)
  claim if result is some(after) { @follows(owed, doing, after) }

  match doing {
    :travel(_) => owed.map(slots => Time(max(slots - 1, 0)))
    :at(_, place) => if owed[place] == 0 { @slots[place] } else { none }
  }
}

pub spec fn is_too_soon(owed: Owed, doing: Doing) -> Bool {
  doing is :at(_, place) and owed.get(place) is some(slots) and slots > 0
}

// `after` is what's owed when one more slot has passed.
pub spec fn Journeys.follows(self, before: Owed, doing: Doing, after: Owed) -> Bool {
  match doing {
    :travel(_) => {
      after.size == before.size and every to, slots in after { slots == max(before[to] - 1, 0) }
    }
    :at(_, place) => place < @slots.size and after == @slots[place]
  }
}

pub spec fn Journeys.required(self, from: Int, to: Int) -> Int {
  if 0 <= from < @slots.size and 0 <= to < @slots.size { @slots[from][to] } else { 0 }
}

spec fn travel_before(slots: [Slot], time: Int) -> Int {
  slots.first_items(max(time, 0)).count(slot => slot is :known(:travel(_)))
}

// The travel that's missing if someone is at `to` at this time, given where they were `earlier`.
pub spec fn Journeys.shortfall(self, slots: [Slot], earlier: Int, time: Int, to: Int) -> Int {
  if slots.get(earlier) is some(:known(:at(_, from))) {
    @required(from, to) - (travel_before(slots, time) - travel_before(slots, earlier))
  } else {
    0
  }
}

// Between any two slots that have places, there's as much travel as those places require.
pub spec fn Journeys.has_required_travel(self, slots: [Slot]) -> Bool {
  every time in 0..slots.size, earlier in 0..time {
    if slots[time] is :known(:at(_, to)) { @shortfall(slots, earlier, time, to) <= 0 }
  }
}

pub fn Journeys.allows(self, slots: [Slot]) -> Bool {
  require every slot in slots { slot is :known(_) }
  claim result == @has_required_travel(slots)

  var owed = @nothing_owed()
  spec var latest = 0  // The latest slot that has a place, if there is one.
  for time, slot in slots {
    invariant every done in 0..time, earlier in 0..done {
      if slots[done] is :known(:at(_, to)) { @shortfall(slots, earlier, done, to) <= 0 }
    }

    invariant every to in 0..owed.size, earlier in 0..time {
      @shortfall(slots, earlier, time, to) <= owed[to]
    }

    invariant every to in 0..owed.size {
      owed[to] == 0 or (latest < time and owed[to] == @shortfall(slots, latest, time, to))
    }

    :known(doing) = slot else panic("every slot is known")
    owed = @step(owed, doing) else return false
    spec latest = if doing is :at(_, _) { time } else { latest }
  }

  true
}
