fn plan_in(time_zone: Str) -> Plan {
  Plan { rows: 4, columns: 4, palette: [:linen, :indigo], allowance: 1, time_zone }
}

test "one moment can be on three different days" {
  moment = time.parse("2028-02-29T10:30:00Z") else never
  zones: [Str] = ["Pacific/Pago_Pago", "UTC", "Pacific/Kiritimati"]
  expect zones.map(name => "{day_at(plan_in(name), moment)}")
    == ["2028-02-28", "2028-02-29", "2028-03-01"]
}

// The first two change their clocks at midnight, and the third changes them by half an hour.
test "all year round, new patches come just when the basket says" {
  plan =
    plan_in(each("America/Havana", "America/Santiago", "Australia/Lord_Howe", "Asia/Kathmandu"))
  start = time.parse("{each(2027, 2400)}-01-01T00:00:00Z") else never
  for hour in 0..366 * 24 {
    now = start + 1h * hour
    (today, refill) = (day_at(plan, now), next_midnight(plan, now))
    expect now < refill and day_at(plan, refill - 1ms) == today
    expect day_at(plan, refill) == today.plus_days(1)
  }
}

test "the day that the clocks go forward is an hour short" {
  morning = time.parse("2027-03-14T05:00:00Z") else never
  expect next_midnight(plan_in("America/New_York"), morning) == morning + 23h
}
