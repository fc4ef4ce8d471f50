type WeekNumber = Int where 0 <= it < 6

fn monday(number: WeekNumber) -> Date { Date.from_day_number(4 + 7 * number) }

test "a schedule matches a plain list of weeks" (steps: List<(WeekNumber, Bool?)>) {
  var schedule = Schedule<Bool> {}, weeks: List<Bool?> = List.filled(6, none)
  for (first, value) in steps {
    (old_schedule, old_weeks) = (copy schedule, copy weeks)
    schedule.set_from(monday(first), value)
    for number in first..6 { weeks[number] = value }
    expect schedule.agrees_before(monday(3), old_schedule) == (weeks[..3] == old_weeks[..3])
  }

  for number in 0..6 {
    expect schedule.at(monday(number)) == weeks[number]
    expect schedule.has_from(monday(number), true) == weeks[number..].has(some(true))
  }
}
