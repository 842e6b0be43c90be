// The example's rules and diaries, for tests to share.
import ./rules { Rules }

pub const rules_json: [u8] = embed "../example/rules.json"
pub const diaries_csv: Str = embed "../example/diaries.csv"

pub fn example_rules() -> Rules {
  Rules.parse(rules_json) catch _ { panic("the example's rules are valid") }
}

// The example's activities and places.
pub const sleep = 0
pub const eat = 1
pub const work = 2
pub const shopping = 3
pub const leisure = 4
pub const walk = 5
pub const bus = 6

pub const home = 0
pub const garden = 1
pub const office = 2
pub const shop = 3
