fn in_berlin(text: Str, now: Str) -> Text {
  berlin = zone.parse_posix("CET-1CEST,M3.5.0,M10.5.0/3") else panic("the rule is valid")
  due = parse(text, time.parse(now) else return "no clock", berlin) else return "refused"
  time.format(due).replace(".000Z", "Z")
}

test in_berlin {
  "1h30m", "2027-01-08T02:00:00Z"                     => "2027-01-08T03:30:00Z"
  "2027-01-09T05:30:00+02:00", "2027-01-08T02:00:00Z" => "2027-01-09T03:30:00Z"
  "05:30", "2027-01-08T02:00:00Z"                     => "2027-01-08T04:30:00Z"
  "05:30", "2027-01-08T21:00:00Z"                     => "2027-01-09T04:30:00Z"
  "dawn", "2027-01-08T02:00:00Z"                      => "refused"
  "25:00", "2027-01-08T02:00:00Z"                     => "refused"
  "9000y", "2027-01-08T02:00:00Z"                     => "refused"
}

test "a time that has just passed is a missed deadline, even across midnight" {
  expect in_berlin("05:30", "2027-01-08T04:35:00Z") == "2027-01-08T04:30:00Z"
  expect in_berlin("23:30", "2027-01-08T00:10:00Z") == "2027-01-07T22:30:00Z"
  expect in_berlin("05:30", "2027-01-08T10:30:00Z") == "2027-01-09T04:30:00Z"
}

test "when the clocks change, it takes the earlier reading" {
  expect in_berlin("02:30", "2027-03-27T22:00:00Z") == "2027-03-28T00:30:00Z"
  expect in_berlin("02:30", "2027-10-30T22:00:00Z") == "2027-10-31T00:30:00Z"
}
