test "each sequencer counts from 0 by itself" {
  var kernel = Kernel()
  left = kernel.add_sequencer()
  right = kernel.add_sequencer()
  tickets = [left, left, right, left, right].map(sequencer => kernel.take_ticket(sequencer))
  expect tickets == [0, 1, 0, 2, 1]
}

test "only a running producer may advance a counter" {
  var kernel = Kernel()
  maker = kernel.add_task()
  stranger = kernel.add_task()
  made = kernel.add_counter([maker])
  kernel.advance(maker, made, 3)
  expect kernel.advance(stranger, made) fails :not_a_producer(_, _)
  kernel.exit(maker)
  expect kernel.advance(maker, made) fails :not_running(_)
  expect kernel.exit(maker) fails :not_running(_)
  expect kernel.value(made) == 3
}

test "a counter closes with its last producer, and can't be reopened" {
  var kernel = Kernel()
  first = kernel.add_task()
  second = kernel.add_task()
  made = kernel.add_counter([first, first])
  kernel.add_producer(second, made)
  kernel.exit(first)
  expect not kernel.is_closed(made)
  kernel.exit(second)
  expect kernel.is_closed(made)
  late = kernel.add_task()
  expect kernel.add_producer(late, made) fails :closed(_)
}

test "a counter reaches the largest Int, and doesn't wrap" {
  var kernel = Kernel()
  maker = kernel.add_task()
  made = kernel.add_counter([maker])
  kernel.advance(maker, made, Int.max_value())
  expect kernel.advance(maker, made) fails :overflow(_)
  expect kernel.value(made) == Int.max_value()
}
