// The nine steps as stops on a route, each with the credits that it has toward being signed off.
import icons { Icon }
import ../rules/progress { Progress, credits_to_sign_off }
import ../rules/steps { Step }

pub view Route(progress: Progress) {
  <ol class="route" aria-label="Your progress">
    for step in Step.all { <Stop step={step} progress={progress}/> }
  </ol>
  if progress.signed_off() == Step.all.size {
    <p class="cleared" role="status">
      <Icon name={icons.award}/>
      <span><b>"All nine steps are signed off."</b> " Keep going for as long as you like."</span>
    </p>
  }
}

view Stop(step: Step, progress: Progress) {
  <li class.signed={progress.is_signed_off(step)} class.owed={progress.owes(step)}>
    <span class="pips" aria-hidden="true">
      for pip in 0..credits_to_sign_off { <i class.lit={pip < progress.standing(step).run}></i> }
    </span>
    <span class="name">{step.title}</span>
    <small>{status(progress, step)}</small>
  </li>
}

pub fn status(progress: Progress, step: Step) -> Text {
  if progress.owes(step) { return "To be retested" }
  if progress.is_signed_off(step) { return "Signed off" }
  "{progress.standing(step).run} of {credits_to_sign_off} credits"
}
