import ./fixtures { anouk, bram, class_of, small_hub }

fn booking_of(end: Int, class_count: Size = 1) -> Booking {
  Booking {
    classes: List.filled(class_count, class_of(small_hub().courses[0], 0, anouk, [bram])),
    end,
  }
}

test "the highest rank wins, then the first to end, and then the fewest classes" {
  var choice = Choice(0)
  choice.offer(booking_of(1), 0)
  expect choice.best is none
  choice.offer(booking_of(2), 1)
  choice.offer(booking_of(5), 2)
  choice.offer(booking_of(1), 1)
  choice.offer(none, 3)
  expect choice.best == booking_of(5) and choice.rank == 2
  choice.offer(booking_of(4, 3), 2)
  expect choice.best == booking_of(4, 3)
  choice.offer(booking_of(4, 2), 2)
  expect choice.best == booking_of(4, 2)
}

test "eight ties close a choice to more of them, until a higher rank is booked" {
  var choice = Choice(0)
  choice.offer(booking_of(1), 1)
  tie = each(some(booking_of(1)), none)
  for _ in 0..8 {
    expect choice.is_open_to(1)
    choice.offer(tie, 1)
  }

  expect not choice.is_open_to(1) and choice.is_open_to(2)
  choice.offer(booking_of(1), 2)
  expect choice.is_open_to(2) and not choice.is_open_to(1)
}
