test "each sequencer counts from 0 by itself" {
  var kernel = Kernel()
  left = kernel.add_sequencer()
  right = kernel.add_sequencer()
  tickets = [left, left, right, left, right].map(sequencer => kernel.take_ticket(sequencer))
  expect tickets == [0, 1, 0, 2, 1]
}

test "only a running producer may advance a counter" {
  var kernel = Kernel()
  maker = kernel.add_task()
  stranger = kernel.add_task()
  made = kernel.add_counter([maker])
  _ = kernel.advance(maker, made, 3)
  expect kernel.advance(stranger, made) fails :not_a_producer(_, _)
  _ = kernel.exit(maker)
  expect kernel.advance(maker, made) fails :not_running(_)
  expect kernel.exit(maker) fails :not_running(_)
  expect kernel.value(made) == 3
}

test "a counter closes with its last producer, and can't be reopened" {
  var kernel = Kernel()
  first = kernel.add_task()
  second = kernel.add_task()
  made = kernel.add_counter([first, first])
  kernel.add_producer(second, made)
  _ = kernel.exit(first)
  expect not kernel.is_closed(made)
  _ = kernel.exit(second)
  expect kernel.is_closed(made)
  late = kernel.add_task()
  expect kernel.add_producer(late, made) fails :closed(_)
}

test "a counter reaches the largest Int, and doesn't wrap" {
  var kernel = Kernel()
  maker = kernel.add_task()
  made = kernel.add_counter([maker])
  _ = kernel.advance(maker, made, Int.max_value())
  expect kernel.advance(maker, made) fails :overflow(_)
  expect kernel.value(made) == Int.max_value()
}

// In `workshop`, each counter has a producer of its own, and three more tasks are free to wait.
const bolt_maker = TaskId(0)
const nut_maker = TaskId(1)
const ann = TaskId(2)
const bob = TaskId(3)
const cat = TaskId(4)

fn workshop() -> Kernel {
  var kernel = Kernel()
  for _ in 0..5 { _ = kernel.add_task() }
  for maker in [bolt_maker, nut_maker] { _ = kernel.add_counter([maker]) }
  kernel
}

fn bolts(count: Int) -> Threshold { Threshold { counter: CounterId(0), count } }
fn nuts(count: Int) -> Threshold { Threshold { counter: CounterId(1), count } }

fn Kernel.make_bolts(edit self, amount: Count) -> List<TaskId> {
  @advance(bolt_maker, CounterId(0), amount)
}

fn Kernel.make_nuts(edit self, amount: Count) -> List<TaskId> {
  @advance(nut_maker, CounterId(1), amount)
}

test "a task that waits for item fifty wakes at item fifty, and not again" {
  var kernel = workshop()
  expect kernel.wait(ann, each(Mode.all), [bolts(50)]) == :blocked
  expect kernel.make_bolts(49) == [] and kernel.make_bolts(0) == []
  expect kernel.make_bolts(1) == [ann] and kernel.status(ann) == :running
  expect kernel.make_bolts(1) == []
}

test "tasks wake in order of their counts, and ties in order of arrival" {
  var kernel = workshop()
  for (task, count) in [(cat, 5), (bob, 2), (ann, 5)] {
    _ = kernel.wait(task, :all_of, [bolts(count)])
  }

  expect kernel.make_bolts(9) == [bob, cat, ann]
}

test "a wait for all ends with its last threshold" {
  var kernel = workshop()
  _ = kernel.wait(ann, :all_of, [bolts(1), nuts(2), bolts(3), nuts(-1)])
  expect kernel.make_bolts(2) == [] and kernel.make_nuts(2) == []
  expect kernel.awaited(ann) == [bolts(3)]
  expect kernel.make_bolts(1) == [ann]
}

test "a wait for any wakes once, and leaves nothing behind to end the next wait" {
  var kernel = workshop()
  _ = kernel.wait(ann, :any_of, [bolts(1), bolts(2), nuts(1)])
  expect kernel.make_bolts(2) == [ann]
  _ = kernel.wait(ann, :any_of, [nuts(2)])
  expect kernel.make_nuts(1) == [] and kernel.make_nuts(1) == [ann]
}

test "a waiting task can't act, and if it's ended it never wakes" {
  var kernel = workshop()
  _ = kernel.wait(nut_maker, :all_of, [bolts(1)])
  expect kernel.make_nuts(1) fails :not_running(_)
  expect kernel.wait(nut_maker, :all_of, []) fails :not_running(_)
  _ = kernel.exit(nut_maker)
  expect kernel.make_bolts(1) == []
}

test "a refusal names the task and the counter that it's about" {
  var kernel = workshop()
  made = CounterId(1)
  _ = kernel.make_nuts(Int.max_value())
  expect kernel.advance(nut_maker, made) fails refusal
    and "{refusal}" == "counter 1 would pass the largest Int"
  expect kernel.advance(bob, made) fails refusal
    and "{refusal}" == "task 3 doesn't produce counter 1"
  _ = kernel.exit(nut_maker)
  expect kernel.add_producer(bob, made) fails refusal
    and "{refusal}" == "counter 1 has reached its final value"
  _ = kernel.exit(bob)
  expect kernel.advance(bob, made) fails refusal and "{refusal}" == "task 3 isn't running"
  expect kernel.wait(bob, :all_of, []) fails refusal and refusal == :not_running(bob)
  expect kernel.exit(bob) fails refusal and refusal == :not_running(bob)
}

test "the last exit fails the waits beyond the final value, then and later" {
  var kernel = workshop()
  mode = each(Mode.all)
  _ = kernel.wait(ann, mode, [bolts(Int.max_value())])
  _ = kernel.wait(bob, mode, [bolts(50)])
  expect kernel.make_bolts(49) == []
  expect kernel.exit(bolt_maker) == [bob, ann]
  expect kernel.wait(ann, mode, [bolts(50)]) == :failed
  expect kernel.wait(ann, mode, [bolts(49)]) == :met
}

test "a wait for all survives the closing of a counter that had satisfied it" {
  var kernel = workshop()
  _ = kernel.wait(ann, :all_of, [bolts(2), nuts(1)])
  _ = kernel.wait(bob, :all_of, [bolts(3), nuts(1)])
  expect kernel.make_bolts(2) == []
  expect kernel.exit(bolt_maker) == [bob]
  expect kernel.make_nuts(1) == [ann]
}

test "a wait for any fails only when its last chance has gone" {
  var kernel = workshop()
  _ = kernel.wait(ann, :any_of, [bolts(1), nuts(1)])
  _ = kernel.wait(bob, :any_of, [bolts(1), nuts(2)])
  expect kernel.exit(bolt_maker) == []
  expect kernel.wait(cat, :any_of, [bolts(1), nuts(2)]) == :blocked
  expect kernel.make_nuts(1) == [ann]
  expect kernel.exit(nut_maker) == [bob, cat]
}

test "a wait that nothing could end doesn't block" {
  var kernel = workshop()
  orphan = kernel.add_counter([])
  expect kernel.wait(ann, :all_of, [Threshold { counter: orphan, count: 1 }]) == :failed
  expect kernel.wait(ann, :any_of, []) == :failed
  expect kernel.wait(ann, :all_of, []) == :met
}

test "a release counts as an exit for one counter, and can't be taken back" {
  var kernel = Kernel()
  [a, b, x, y] = List.filled_by(4, _ => kernel.add_task()) else panic("there are four")
  c = kernel.add_counter([a, b])
  d = kernel.add_counter([a])
  _ = kernel.advance(a, c, 3)
  expect kernel.release(x, c) fails :not_a_producer(_, _)
  _ = kernel.wait(x, :all_of, [Threshold { counter: c, count: 5 }])
  both = [Threshold { counter: c, count: 3 }, Threshold { counter: d, count: 1 }]
  _ = kernel.wait(y, :all_of, both)
  expect kernel.release(x, c) fails :not_running(_)
  expect kernel.release(b, d) fails :not_a_producer(_, _)

  expect kernel.release(a, c) == [] and not kernel.is_closed(c)
  expect kernel.advance(a, c) fails refusal and "{refusal}" == "task 0 has released counter 0"
  expect kernel.release(a, c) fails refusal and refusal == :released(a, c)
  expect kernel.add_producer(a, c) fails refusal and refusal == :released(a, c)

  expect kernel.release(b, c) == [x]
  expect kernel.is_closed(c) and kernel.value(c) == 3 and kernel.producers(c) == [a, b]
  expect kernel.advance(a, d) == [y]
}

test "a producer that releases a counter and then exits is only counted out once" {
  var kernel = workshop()
  made = CounterId(0)
  kernel.add_producer(nut_maker, made)
  _ = kernel.wait(ann, :all_of, [bolts(1)])
  expect kernel.release(bolt_maker, made) == [] and kernel.exit(bolt_maker) == []
  expect kernel.exit(nut_maker) == [ann]
}
