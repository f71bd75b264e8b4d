import ./scenario { replies_to_each_packet, max_number }

fn after_packets(times: [(Ticks, Ticks)]) -> Task {
  var task = Task([:receive, :reply])
  for (arrived_at, finished_at) in times {
    task.receive(Packet { arrived_at, request: 0 })
    task.reply(finished_at)
  }

  task
}

test "a task resumes a compute step, and repeats its script" {
  var task = Task([:receive, :compute(5), :sleep(9), :reply])
  for request in 0..2 {
    expect task.step() == :receive
    task.receive(Packet { arrived_at: 0, request })
    expect task.compute(5, limit: 3) == 3
    expect task.step() == :compute(5)
    expect task.compute(5, limit: 3) == 2
    expect task.step() == :sleep(9)
    task.finish_step()
    expect task.reply(20).request == request
  }

  expect task.completed == 2
}

test "delays run from arrival to reply" {
  task = after_packets([(10, 17), (12, 16)])
  expect task.mean_delay() == 6 and task.worst_delay() == 7
  expect after_packets([(0, 2), (0, 2), (0, 3)]).mean_delay() == 2
  expect after_packets([]).mean_delay() is none and after_packets([]).worst_delay() is none
}

test "the longest delays don't overflow their total" {
  expect after_packets(List.filled(20, (0, max_number))).mean_delay() == max_number
}

test "receives and replies have to alternate" {
  expect replies_to_each_packet([:compute(1)])
  expect replies_to_each_packet([:sleep(1), :receive, :compute(1), :reply, :receive, :reply])
  expect not replies_to_each_packet([:receive])
  expect not replies_to_each_packet([:reply, :receive])
  expect not replies_to_each_packet([:receive, :receive, :reply, :reply])
  expect not replies_to_each_packet([:receive, :reply, :reply])
}
