import ./fixtures

fn with_leave(take leave: List<Leave>) -> Person {
  Person { name: "Ana", hours: 38, skills: [], leave }
}

test "each weekday of leave takes a fifth of the hours, and the rest is rounded down" {
  friday_to_tuesday = with_leave([Leave { first_day: 4, last_day: 8 }])
  expect [0, 1, 2].map(week => Int(friday_to_tuesday.hours_in(week))) == [30, 22, 38]
  expect with_leave([Leave { first_day: -30, last_day: 4 }]).hours_in(0) == 0
}

test "a weekend takes no hours, and a day that's listed twice is taken once" {
  expect with_leave([Leave { first_day: 5, last_day: 6 }]).hours_in(0) == 38
  monday = Leave { first_day: 0, last_day: 0 }
  expect with_leave([monday, monday]).hours_in(0) == 30
}

test "special weeks replace the usual demand" {
  call = Call {
    language: 0,
    product: 1,
    usual: Demand { full: 10, minimum: 5 },
    special_weeks: [SpecialWeeks { first: 1, last: 2, demand: Demand { full: 30, minimum: 20 } }],
  }

  expect [0, 1, 2, 3].map(week => call.demand_in(week).at(:minimum)) == [5, 20, 20, 5]
  expect [0, 1].map(week => call.demand_in(week).at(:full)) == [10, 30]
}

test "every spell of leave counts, in whatever order they're listed" {
  person = with_leave([
    Leave { first_day: 14, last_day: 18 },
    Leave { first_day: 0, last_day: 0 },
    Leave { first_day: 3, last_day: 7 },
  ])
  expect [0, 1, 2, 3].map(week => Int(person.hours_in(week))) == [15, 30, 0, 38]
}

test "every run of special weeks counts, in whatever order they're listed" {
  runs = [(4, 4, 7), (-1, 0, 8), (1, 2, 0)].map(((first, last, hours)) => {
    SpecialWeeks { first, last, demand: Demand { full: u32(hours), minimum: 0 } }
  })

  usual = Demand { full: 10, minimum: 5 }
  call = Call { language: 0, product: 1, usual, special_weeks: copy runs[..] }
  expect [0, 1, 2, 3, 4].map(week => call.demand_in(week).full) == [8, 0, 0, 10, 7]
}

test "long leave takes more than half of the plan's weekdays, each counted once" {
  var hub = fixtures.small_hub()
  hub.week_count = 2
  hub.people[0].leave = [Leave { first_day: -30, last_day: 7 }]
  hub.people[1].leave = [
    Leave { first_day: 5, last_day: 99 },
    Leave { first_day: -30, last_day: -1 },
  ]
  hub.people[2].leave = [Leave { first_day: 0, last_day: 4 }, Leave { first_day: 2, last_day: 6 }]
  hub.people[3].leave = [Leave { first_day: 9, last_day: 11 }, Leave { first_day: 0, last_day: 2 }]
  expect hub.on_long_leave().keys() == [0, 3]
}
