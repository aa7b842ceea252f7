// How far off a sound figure can be by chance. A score is a number of standard deviations.

import ./libm { Libm }

// How often records with nothing wrong in them may have a suspect, however many there are.
const false_alarm_rate = 0.01

// A sound measurement scores less than this 99 times in 100.
pub const ordinary_score = 2.576

// A score that's well past what makes a suspect, in records of any size.
pub const certain_score = 8.0

// How often a normal error is at least so many standard deviations, in either direction.
pub fn chances(scores: [F64]) -> List<F64> {
  Libm.erfc(scores.map(score => score / F64(2.0).sqrt()))
}

// Whether one of so many checks is a sign of a fault, if a sound one has this chance of its score.
pub fn is_alarming(chance: F64, check_count: Int) -> Bool {
  chance * F64(check_count) < false_alarm_rate
}

// The score past which the worst of so many checks is alarming.
pub fn alarming_score(check_count: Int) -> F64 {
  var low = ordinary_score, high = certain_score
  while high - low > 1e-6 {
    middle = (low + high) / 2.0
    if is_alarming(chances([middle])[0], check_count) { high = middle } else { low = middle }
  }

  high
}
