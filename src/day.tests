test "a day that starts at 04:00 runs through midnight" {
  clock = DayClock.starting_at("04:00") else panic("that's a time")
  expect clock.read_start("04:00") == 0 and clock.read_end("04:00") == 144
  expect clock.read_start("7:30") == 21
  expect clock.read_end("00:00") == 120 and clock.read_end("24:00") == 120
  expect clock.show(143) == "03:50"
}

test "a time has to be on the clock, and between two slots" {
  text = each("", "4", "04:05", "04:60", "24:10", "-1:00", "04:0", "004:00", "04:00:00")
  expect DayClock.starting_at(text) is none
}

test "a time reads back as it was shown" (clock: DayClock, time: Time) {
  if time < 144 { expect clock.read_start(clock.show(time)) == time }
  if time > 0 { expect clock.read_end(clock.show(time)) == time }
}
