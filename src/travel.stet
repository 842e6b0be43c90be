// How much travel each change of place requires.
import ./day { PlaceId, Time }

// `slots[from][to]` is the least number of slots that the journey takes.
pub type Journeys { pub readonly slots: List<List<Time>> }
  claim every row in @slots { row.size == @slots.size }

  // Stopping on the way never saves travel.
  claim every from in 0..@slots.size, via in 0..@slots.size, to in 0..@slots.size {
    @slots[from][to] <= @slots[from][via] + @slots[via][to]
  }

pub data Shortcut { from: PlaceId, via: PlaceId, to: PlaceId }

// Refuses a table with a shortcut, since a filling could use it to skip the required travel.
pub fn Journeys.new(take slots: List<List<Time>>) -> Journeys {
  require every row in slots { row.size == slots.size }

  for from in 0..slots.size {
    for via in 0..slots.size {
      for to in 0..slots.size {
        if slots[from][to] > slots[from][via] + slots[via][to] { fail Shortcut { from, via, to } }
      }
    }
  }

  Journeys { slots }
}
