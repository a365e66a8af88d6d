// Checks that work grows about as fast as the input does. It counts the test runner's steps and not
// time, so a slow or busy machine gets the same result.
import runtime
import ../kernel { Kernel }

const small = 250
const large = 4000

fn steps_of<E>(work: fn() fails E) -> Int fails E {
  before = steps_so_far()
  work()
  steps_so_far() - before
}

fn steps_so_far() -> Int {
  runtime.read(:test_steps) else panic("a test counts its steps")
}

// Each item may cost three times as much in the large input, which leaves room for a logarithm.
// Quadratic work would cost sixteen times as much.
fn expect_modest_growth<E>(steps_at: fn(Int) -> Int fails E) fails E {
  expect steps_at(large) / large <= 3 * steps_at(small) / small
}

test "a task can take over many counters, newest first" {
  expect_modest_growth(size => {
    var kernel = Kernel()
    first = kernel.add_task()
    relief = kernel.add_task()
    counters = List.filled_by(size, _ => kernel.add_counter([first]))
    steps_of(() => for counter in reverse counters { kernel.add_producer(relief, counter) })
  })
}
