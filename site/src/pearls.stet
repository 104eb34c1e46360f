// One of a meal's three goals.
pub view Pearl(goal: Str, state: PearlState, note: Str = "") {
  <li class="pearl {state.name}">
    <span class="sr-only">"{state.label}: "</span>
    <span class="goal">{goal}</span>
    if not note.is_empty() { " " <small>{note}</small> }
  </li>
}

pub table PearlState | label: Str {
  open               | "To do"
  earned             | "Earned"
  missed             | "Missed"
}

pub fn earned_if(is_earned: Bool, otherwise: PearlState) -> PearlState {
  if is_earned { :earned } else { otherwise }
}
