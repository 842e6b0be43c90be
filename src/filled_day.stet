// Fills one diary's gaps, apart from those that have no valid filling, which go for review.
import ./day { Day, Span, is_complete, slots_per_day, whole_day }
import ./gaps { Review, all_need_review, obstacle, reviews_in }
import ./minutes { DayMinutes, add_up, keeps_recorded_minutes, totals_a_day }
import ./model { Model }
import ./rules { Rules }
import ./soundness
import ./stretches { find_stretches, has_activity_and_place, is_anchor, is_anchored }
import ./weighing { weigh }

pub data FilledDay { likeliest: Day, reviews: List<Review>, minutes: DayMinutes }

pub fn fill_day(model: Model, recorded: Day) -> FilledDay {
  claim soundness.keeps_what_was_recorded(recorded, result.likeliest)
  claim soundness.fills_allowed_places(model.rules, recorded, result.likeliest)
  claim soundness.fills_required_travel(model.rules, recorded, result.likeliest)
  claim soundness.reviews_what_is_blank(recorded, result.likeliest, result.reviews)
  claim all_need_review(model.rules, recorded, result.reviews)
  claim has_reviews_of(model.rules, recorded, result)
  claim totals_a_day(result.minutes) and keeps_recorded_minutes(recorded, result.minutes)
  claim result.minutes.for_review.units
    == 1000 * result.likeliest.count(slot => slot.activity() is none)

  (reviews, sections) = divide_at_reviews(model.rules, recorded)
  var likeliest = copy recorded, expected_slots = List.filled(model.rules.activities.size, 0.0)
  for section in sections {
    slots = recorded[section.start..section.end]
    if is_complete(slots) { continue }
    weighing = weigh(model, slots, section.start)
      else panic("every stretch in a section has a valid filling")
    for offset, doing in weighing.likeliest { likeliest[section.start + offset] = :known(doing) }
    for activity, share in weighing.expected_slots { expected_slots[activity] += share }
  }

  if not soundness.is_sound(model.rules, recorded, likeliest, reviews) {
    panic("the likeliest filling breaks a rule")
  }

  FilledDay { minutes: add_up(recorded, likeliest, expected_slots), likeliest, reviews }
}

// The reviews follow from the rules and the day alone, so nothing that's learned can change them.
pub spec fn has_reviews_of(rules: Rules, recorded: Day, filled_day: FilledDay) -> Bool {
  filled_day.reviews == divide_at_reviews(rules, recorded).0
}

// Returns the gaps that have no valid filling, and the sections of the day around their stretches.
// A section's gaps are weighed together, since one episode may reach into several of them.
fn divide_at_reviews(rules: Rules, recorded: Day) -> (List<Review>, List<Span>) {
  claim all_need_review(rules, recorded, result.0)

  // No section stops partway through a journey, where a filling could leave out the rest of it.
  claim every section in result.1 { is_anchored(recorded, section) }

  var reviews = List<Review>(), is_for_review = [false; slots_per_day]
  for stretch in find_stretches(recorded) {
    invariant is_divided_at_anchors(recorded, is_for_review)

    reason = obstacle(rules, recorded[stretch.start..stretch.end]) else continue
    reviews.append(reviews_in(recorded, stretch, reason))
    spec before = is_for_review
    for time in stretch.start..stretch.end {
      invariant every other in 0..slots_per_day {
        is_for_review[other]
          == if stretch.start <= other < time {
            not is_anchor(recorded[other])
          } else {
            before[other]
          }
      }

      is_for_review[time] = not has_activity_and_place(recorded[time])
    }
  }

  (reviews, whole_day.runs(time => not is_for_review[time]))
}

// Wherever a slot that's for review meets one that isn't, the one that isn't is an anchor.
spec fn is_divided_at_anchors(recorded: Day, is_for_review: [Bool; slots_per_day]) -> Bool {
  every time in 1..slots_per_day {
    match (is_for_review[time - 1], is_for_review[time]) {
      (true, false) => is_anchor(recorded[time])
      (false, true) => is_anchor(recorded[time - 1])
      else => true
    }
  }
}
