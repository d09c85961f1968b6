import ../number { Number }

fn ranking_of(serial: u8, cost: Int, runner_up_cost: Int) -> Ranking {
  Ranking {
    best: Number.from_serial(serial),
    offsets: [0; 13],
    step_costs: [0; 14],
    cost,
    runner_up_cost,
  }
}

test "the other direction's best number can be the runner-up" {
  expect with_rivals(ranking_of(1, 10, 50), ranking_of(2, 20, 30)) == ranking_of(1, 10, 20)
  expect with_rivals(ranking_of(1, 10, 15), ranking_of(2, 20, 30)) == ranking_of(1, 10, 15)
}

test "a number isn't its own runner-up" {
  expect with_rivals(ranking_of(1, 10, 50), ranking_of(1, 20, 30)) == ranking_of(1, 10, 30)
}
