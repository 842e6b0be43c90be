// A diary's day, which is 144 slots of ten minutes.

pub const slot_minutes = 10
pub const slots_per_day = 144
pub const minutes_per_day = 1440

// Positions in the rules' lists of activities and places.
pub type ActivityId = Size
pub type PlaceId = Size

// A boundary between slots, counted from the start of the diary's day.
pub type Time = Int where 0 <= it <= slots_per_day

// The length of each of a day's equal periods.
pub type PeriodMinutes = Int
  where it > 0 and it % slot_minutes == 0 and minutes_per_day % it == 0,
    "has to be a multiple of 10 that divides 1440, such as 120"

// Converts between slots and times of day. Many surveys start their day at 04:00.
pub type DayClock { start: Time }

// Returns none unless the text is a time such as 04:00 or 7:30, on a multiple of ten minutes.
fn slots_after_midnight(text: Str) -> Time? {
  (hour_digits, some(minute_digits)) = text.cut(':') else return none
  if hour_digits.size > 2 or minute_digits.size != 2 { return none }
  hour = Int(try hour_digits.parse_digits(10))
  minute = Int(try minute_digits.parse_digits(10))
  if minute >= 60 or minute % slot_minutes != 0 { return none }
  Time.of((hour * 60 + minute) / slot_minutes)
}

pub fn DayClock.starting_at(text: Str) -> DayClock? {
  DayClock { start: try slots_after_midnight(text) }
}

// The time at which the day starts and ends is its first boundary here.
pub fn DayClock.read_start(self, text: Str) -> Time? {
  ((try slots_after_midnight(text)) - @start).floor_mod(slots_per_day)
}

// The time at which the day starts and ends is its last boundary here.
pub fn DayClock.read_end(self, text: Str) -> Time? {
  time = try @read_start(text)
  if time == 0 { slots_per_day } else { time }
}

pub fn DayClock.show(self, time: Time) -> Text {
  minutes = (@start + time) % slots_per_day * slot_minutes
  "{(minutes / 60).zero_pad(2)}:{(minutes % 60).zero_pad(2)}"
}

// All that a diary says about one slot.
pub type Doing = at(activity: ActivityId, place: PlaceId) | travel(activity: ActivityId)

pub fn Doing.activity(self) -> ActivityId {
  match self {
    :at(activity, _) | :travel(activity) => activity
  }
}

// Every slot that isn't `known` is part of a gap.
pub type Slot = known(Doing) | only_activity(ActivityId) | only_place(PlaceId) | blank

pub fn Slot.activity(self) -> ActivityId? {
  match self {
    :known(doing) => doing.activity()
    :only_activity(activity) => activity
    :only_place(_) | :blank => none
  }
}

pub fn Slot.place(self) -> PlaceId? {
  match self {
    :known(:at(_, place)) | :only_place(place) => place
    :known(:travel(_)) | :only_activity(_) | :blank => none
  }
}

pub type Day = List<Slot> where it.size == slots_per_day

pub fn is_complete(slots: [Slot]) -> Bool { slots.all(slot => slot is :known(_)) }

// Whether this is everything that the slot records, and perhaps more.
pub fn Doing.agrees_with(self, slot: Slot) -> Bool {
  match slot {
    :known(doing) => self == doing
    :only_activity(activity) => @activity() == activity
    :only_place(place) => self is :at(_, here) and here == place
    :blank => true
  }
}

// The slots from `start` up to `end`.
pub data Span { start: Time, end: Time } where start < end

pub const whole_day = Span { start: 0, end: slots_per_day }

pub fn Span.minutes(self) -> Int { (@end - @start) * slot_minutes }

pub spec fn Span.contains(self, inner: Span) -> Bool { @start <= inner.start and inner.end <= @end }

// Returns the longest runs of times within the span that pass the test.
pub fn Span.runs(self, is_in: fn(Time) -> Bool) -> List<Span> {
  claim every run in result { @contains(run) }
  claim every run in result {
    (every time in run.start..run.end { is_in(time) })
      and (run.start == @start or not is_in(run.start - 1))
      and (run.end == @end or not is_in(run.end))
  }

  var runs = List<Span>(), start = @start
  for time in @start..=@end {
    if time < @end and is_in(time) { continue }
    if start < time { runs.push(Span { start, end: time }) }
    if time < @end { start = time + 1 }
  }

  runs
}
