import ./plan { gloves }
import ./run { Choice, Rewind }

fn progress_after(rewind: Rewind?) -> Progress {
  choice = Choice { explanation: "I missed the buses.", rewind }
  Progress.of(gloves.brief, 4, gloves.demand(), Run { first_orders: [10, 60, 130, 7], choice })
}

test "a replay shares the earlier weeks, and pays for its rewind" {
  progress = progress_after(Rewind { week: 2, orders: [90, 45, 0] })
  expect progress.first.weeks.map(week => week.closing) == [30, 5, 0, 55]
  expect progress.current().weeks.map(week => week.closing) == [30, 5, 5, 5]
  expect progress.first.score.points == 815 and progress.final_points() == some(955)
}

test "an order from before the rewind still arrives in the replay" {
  expect progress_after(Rewind { week: 3, orders: [0] }).current().weeks[2].arrived == 60
}

test "a replay counts even if it's worse" {
  expect progress_after(Rewind { week: 3, orders: [0, 0] }).final_points() == some(620)
}

test "a kept run costs nothing, and an unfinished replay has no final score" {
  expect progress_after(none).final_points() == some(815)
  expect progress_after(Rewind { week: 3, orders: [0] }).final_points() is none
}
