// Returns what's known after each of the reports.
fn follow(reports: [Size?], bridged_reports: Size) -> List<(Status, Size?)> {
  var sensor = Sensor<Size>.lost(), known = List<(Status, Size?)>()
  for reported in reports {
    sensor = sensor.after(reported, bridged_reports)
    known.push((sensor.status(), sensor.value))
  }

  known
}

test "a sensor is lost until its first value" {
  expect Sensor<Size>.lost().status() == :lost
  expect follow([none, none, 0], 3) == [(:lost, none), (:lost, none), (:live, 0)]
}

test "the last live value stands in for a short gap, and not for a longer one" {
  expect follow([5, 7, none, none, none, none], 2)[2..]
    == [(:bridged, 7), (:bridged, 7), (:lost, none), (:lost, none)]
}

test "each live value starts the count again" {
  expect follow([5, none, 7, none], 1) == [(:live, 5), (:bridged, 5), (:live, 7), (:bridged, 7)]
}

test "bridging can be turned off" {
  expect follow([5, none, 7], 0) == [(:live, 5), (:lost, none), (:live, 7)]
}
