// One of a meal's three goals.
pub view Pearl(goal: PearlGoal, state: PearlState, note: Str = "") {
  <li class="pearl {state.name}">
    <span class="sr-only">"{state.label}: "</span>
    <span class="goal">{goal.title}</span>
    if not note.is_empty() { " " <small>{note}</small> }
  </li>
}

pub table PearlGoal | title: Str {
  finish            | "Eat every snack"
  gold              | "Shed the gold"
  no_hints          | "Take no hints"
}

pub table PearlState | label: Str {
  open               | "To do"
  earned             | "Earned"
  missed             | "Missed"
}

pub fn earned_if(is_earned: Bool, otherwise: PearlState) -> PearlState {
  if is_earned { :earned } else { otherwise }
}
