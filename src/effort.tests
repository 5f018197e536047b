import ./formula { parse }
import ./judge { trial_of }

// No test spends this much.
pub const plenty = Budget { left: 1 << 60 }

test "a budget pays for a verdict only if it has all of the estimate" {
  named = List.filled_by(each(0, 20), i => "n == {i} && r == 0 ? 1 : ").join("")
  answer = parse("{named}r * c / n & 1")
  trial = trial_of(answer, :built_in(:france))
  var enough = Budget { left: to_judge(trial) }, short = Budget { left: to_judge(trial) - 1 }
  expect trial.counters.count(made => enough.try_pay(answer, made)) == trial.counters.size
  expect trial.counters.count(made => short.try_pay(answer, made)) == trial.counters.size - 1
  expect enough.left == 0
}
