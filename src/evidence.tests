fn day(number: Int) -> Date { Date.of(2027, 3, number) else panic("that's a day in March") }

// Musa is the giver in these tests, and Fatu is the witness.
fn heard(accounts: [(Str, Int, Amount)]) -> Evidence {
  var evidence = Evidence {}
  for (party, on, total) in accounts { evidence.hear(party, day(on), total) }
  evidence
}

test "a total may grow from one day to the next, in whatever order the notes are typed" {
  expect not heard([("Fatu", 1, 2), ("Musa", 5, 4)]).is_disputed
  expect not heard([("Musa", 5, 4), ("Fatu", 1, 2)]).is_disputed
  expect not heard([("Musa", 5, 4), ("Fatu", 5, 4)]).is_disputed
}

test "accounts conflict if the sides differ on one day, or the total shrinks" {
  expect heard([("Fatu", 1, 3), ("Musa", 1, 4)]).is_disputed
  expect heard([("Musa", 1, 4), ("Fatu", 5, 3)]).is_disputed
  expect heard([("Fatu", 5, 3), ("Musa", 1, 4)]).is_disputed
  expect heard([("Fatu", 1, 4), ("Fatu", 5, 3)]).is_disputed
}

test "only a finding ends a dispute, and a later account can start another" {
  var evidence = heard([("Musa", 1, 4), ("Fatu", 1, 3), ("Musa", 2, 6), ("Fatu", 2, 6)])
  expect evidence.is_disputed and evidence.established_on(6, "Fatu") is none
  evidence.resolve("Aminata", day(3), 6)
  expect evidence.established_on(6, "Fatu") == day(3)
  evidence.hear("Fatu", day(4), 5)
  expect evidence.is_disputed
}

test "the giver's word isn't enough" {
  var evidence = heard([("Fatu", 1, 2), ("Musa", 2, 6)])
  expect evidence.confirmed("Fatu") == 2 and evidence.unconfirmed("Fatu")?.total == 6
  expect evidence.established_on(6, "Fatu") is none
  evidence.hear("Fatu", day(9), 6)
  evidence.hear("Fatu", day(4), 6)
  expect evidence.established_on(6, "Fatu") == day(4) and evidence.unconfirmed("Fatu") is none
}

test "a correction on the same day is the witness's last word" {
  expect heard([("Fatu", 1, 60), ("Fatu", 1, 6)]).confirmed("Fatu") == 6
  expect heard([("Fatu", 1, 6), ("Fatu", 1, 60)]).confirmed("Fatu") == 60
}

test "more can be handed over in the course of one visit" {
  expect not heard([("Fatu", 1, 2), ("Fatu", 1, 4), ("Musa", 1, 4)]).is_disputed
  expect not heard([("Musa", 1, 4), ("Fatu", 1, 4), ("Musa", 1, 6), ("Fatu", 1, 6)]).is_disputed
  expect heard([("Musa", 1, 4), ("Fatu", 1, 4), ("Musa", 1, 6), ("Fatu", 1, 4)]).is_disputed
  expect heard([("Musa", 1, 2), ("Fatu", 1, 2), ("Fatu", 1, 3), ("Musa", 1, 4)]).is_disputed

  var evidence = Evidence {}
  evidence.resolve("Aminata", day(1), 4)
  evidence.hear("Fatu", day(1), 6)
  expect evidence.established_on(6, "Fatu") == day(1)
}
