import ./scenario { answers_each_request, max_number }

fn after_requests(times: [(Ticks, Ticks)]) -> Task {
  var task = Task([:receive, :reply])
  for (arrived_at, finished_at) in times {
    task.receive(Packet { arrived_at, request: 0 })
    task.reply(finished_at)
  }

  task
}

test "a task resumes a compute step, and repeats its script" {
  var task = Task([:receive, :compute(5), :sleep(9), :reply])
  for request in 0..2 {
    expect task.step() == :receive
    task.receive(Packet { arrived_at: 0, request })
    expect task.compute(5, limit: 3) == 3
    expect task.step() == :compute(5)
    expect task.compute(5, limit: 3) == 2
    expect task.step() == :sleep(9)
    task.finish_step()
    expect task.reply(20).request == request
  }

  expect task.completed == 2
}

test "delays run from arrival to reply" {
  task = after_requests([(10, 17), (12, 16)])
  expect task.mean_delay() == 6 and task.worst_delay() == 7
  expect after_requests([(0, 2), (0, 2), (0, 3)]).mean_delay() == 2
  expect after_requests([]).mean_delay() is none and after_requests([]).worst_delay() is none
}

test "the longest delays don't overflow their total" {
  expect after_requests(List.filled(20, (0, max_number))).mean_delay() == max_number
}

test "receives and replies have to alternate" {
  expect answers_each_request([:compute(1)])
  expect answers_each_request([:sleep(1), :receive, :compute(1), :reply, :receive, :reply])
  expect not answers_each_request([:receive])
  expect not answers_each_request([:reply, :receive])
  expect not answers_each_request([:receive, :receive, :reply, :reply])
  expect not answers_each_request([:receive, :reply, :reply])
}
