// The example's rules and diaries, for tests to share.
import ./day { Day, Slot }
import ./diaries { Diary, read_diaries }
import ./rules { Rules }

pub const rules_json: [u8] = embed "../example/rules.json"
pub const diaries_csv: Str = embed "../example/diaries.csv"

pub fn example_rules() -> Rules {
  Rules.parse(rules_json) catch _ { panic("the example's rules are valid") }
}

// The example's activities and places.
pub const sleep = 0
pub const eat = 1
pub const work = 2
pub const shopping = 3
pub const leisure = 4
pub const walk = 5
pub const bus = 6

pub const home = 0
pub const garden = 1
pub const office = 2
pub const shop = 3

table slot_of(letter: u8) -> Slot {
  's'  => :known(:at(sleep, home))
  'e'  => :known(:at(eat, home))
  'l'  => :known(:at(leisure, home))
  'g'  => :known(:at(leisure, garden))
  'w'  => :known(:at(work, office))
  'o'  => :known(:at(eat, office))
  'p'  => :known(:at(shopping, shop))
  'f'  => :known(:travel(walk))
  'b'  => :known(:travel(bus))
  'z'  => :known(:at(sleep, office))  // The rules don't allow this.
  'E'  => :only_activity(eat)
  'L'  => :only_activity(leisure)
  'S'  => :only_activity(sleep)
  'W'  => :only_activity(work)
  'H'  => :only_place(home)
  'P'  => :only_place(shop)
  '.'  => :blank
  else => panic("no slot has that letter")
}

// Returns a slot for each letter.
pub fn slots_of(letters: Str) -> List<Slot> { letters.bytes.map(letter => slot_of(letter)) }

// Returns a day with these slots from `start` on, where the first and last of them fill the rest.
pub fn day_of(letters: Str, start: Int = 30) -> Day {
  slots = slots_of(letters)
  List.filled_by(144, time => slots[(time - start).clamp(0, slots.size - 1)])
}

pub fn example_diaries() -> List<Diary> {
  read_diaries(diaries_csv, example_rules()) catch _ { panic("the example's diaries are valid") }
}

pub fn is_near(actual: F64, expected: F64) -> Bool { (actual - expected).abs() <= 1e-10 * expected }
