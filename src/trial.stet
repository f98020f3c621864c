// One numbered trial of a study: a puzzle and the notes that go with it.
import random
import ./figure
import ./grades { Grade }
import ./histories { Case }
import ./maker
import ./morale
import ./pile { SockCount }
import ./puzzle { Puzzle }

// A sheet has room for three digits.
pub type TrialNumber = Int where 1 <= it <= 999

// All that decides what's on a trial's sheets.
pub data Plan { seed: u64, number: TrialNumber, grade: Grade, sock_count: SockCount }

pub data Trial { plan: Plan, puzzle: Puzzle, cases: List<Case>, log_entry: Text }

// Unless it's told otherwise, a study gets harder every three trials, and its piles get larger.
pub table usual_grade(number: TrialNumber) -> Grade {
  1..=3 => :routine
  4..=6 => :awkward
  7..=9 => :troubling
  else  => :grave
}

pub table usual_sock_count(grade: Grade) -> SockCount {
  :routine   => 5
  :awkward   => 6
  :troubling => 7
  :grave     => 9
}

// Each trial has its own stream of random numbers, so it's the same alone as in a series.
pub fn prepare(plan: Plan) -> Trial {
  claim result.plan == plan and result.puzzle.grade == plan.grade

  var rng = random.stream(plan.seed, plan.number)
  made = maker.make(plan.grade, plan.sock_count, edit rng)
  cases = histories.cases(made.board, plan.sock_count, edit rng)
  culprit = figure.letter(u8(rng.below(plan.sock_count)))
  Trial { plan, puzzle: made, cases, log_entry: morale.log_entry(plan.number, culprit, edit rng) }
}

pub fn Plan.title(self) -> Text { "TRIAL {@number.zero_pad(3)}" }

// The options that make this trial again.
pub fn Plan.options(self) -> Text {
  "--seed {@seed} --first {@number} --trials 1 --grade {@grade.name} --socks {@sock_count}"
}
