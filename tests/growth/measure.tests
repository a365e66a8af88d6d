// The tests in this folder check that work grows about as fast as the input does. They count the
// test runner's steps and not time, so a slow or busy machine gets the same result.
import random
import runtime

const small = 250
pub const large = 4000

pub fn steps_of<E>(work: fn() fails E) -> Int fails E {
  before = steps_so_far()
  work()
  steps_so_far() - before
}

fn steps_so_far() -> Int {
  runtime.read(:test_steps) else panic("a test counts its steps")
}

// Each item may cost three times as much in the large input, which leaves room for a logarithm.
// Quadratic work would cost sixteen times as much.
pub fn expect_modest_growth<E>(steps_at: fn(Int) -> Int fails E) fails E {
  expect steps_at(large) / large <= 3 * steps_at(small) / small
}

// An order for some things, each of which comes once.
pub type Order = rising | falling | shuffled

pub fn Order.numbers(self, size: Int) -> List<Int> {
  var numbers = List.filled_by(size, i => i), rng = random.new(1)
  if self == :falling { numbers.reverse() }
  if self == :shuffled { rng.shuffle(edit numbers) }
  numbers
}

// Which of some things are used, one after another: the first every time, or each in some order.
pub type Picks = same | rising | falling | shuffled

pub fn Picks.numbers(self, size: Int) -> List<Int> {
  match self {
    :same => List.filled(size, 0)
    :rising => Order.rising.numbers(size)
    :falling => Order.falling.numbers(size)
    :shuffled => Order.shuffled.numbers(size)
  }
}
