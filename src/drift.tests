import ./samples { back_to_back, hour_of, six }

// The habit of a ten-minute phone-in that aired for these lengths, starting `late` seconds late.
fn habit_of(lengths: [Int], late: Int = 0) -> Habit? {
  slot = hour_of(6, [("Calls", 600), ("Music", 3000)]).slots[0]
  habit(slot, lengths.flat_map(length => back_to_back(six + late, [("Calls", length)])), 15)
}

test "a habit takes most mornings, and at least two" {
  expect habit_of([]) is none
  expect habit_of([900]) is none
  expect habit_of([900, 600]) is none
  expect habit_of([900, 900, 600, 600]) is none
  expect habit_of([900, 660]) == Habit { mornings: 2, typical: 60 }
  expect habit_of([900, 500, 660, 690, 600]) == Habit { mornings: 3, typical: 90 }
}

test "the tolerance itself isn't an overrun" {
  expect habit_of([615, 615]) is none
  expect habit_of([616, 616]) == Habit { mornings: 2, typical: 16 }
}

test "starting late makes no difference" {
  expect habit_of([600, 600, 600], late: 300) is none
  expect habit_of([640, 640, 640], late: 300) == Habit { mornings: 3, typical: 40 }
}

test "time before the planned start is free, and the tolerance comes on top of it" {
  length = each(600, 640, 900, 915)
  expect habit_of([length, length, length], late: -300) is none
  expect habit_of([916, 916, 916], late: -300) == Habit { mornings: 3, typical: 16 }
}

expect median([5, -20, 9]) == 5
expect median([7, 1, 3, 9]) == 3
