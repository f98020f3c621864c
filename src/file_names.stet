// What a trial and its files are called. A file is named for the whole plan, so that no two puzzles
// share one.
import ./trial { Plan }

pub fn trial_name(plan: Plan) -> Text { "study-{plan.seed}-trial-{plan.number.zero_pad(3)}" }

pub fn puzzle(plan: Plan) -> Text { "{stem(plan)}.svg" }
pub fn answer(plan: Plan) -> Text { "{stem(plan)}-answer.svg" }

// Pages are numbered from 1.
pub fn hint_page(plan: Plan, number: Int) -> Text { "{stem(plan)}-hints-{number}.svg" }

fn stem(plan: Plan) -> Text { "{trial_name(plan)}-{plan.grade.name}-{plan.sock_count}" }
