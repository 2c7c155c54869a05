// A bar that divides as some attempts do among the outcomes.
import ../rules/traffic { Split }
import ../rules/verdict { Outcome }

pub view SplitBar(split: Split) {
  <span class="split-bar" aria-hidden="true">
    for outcome in Outcome.all if split.count(outcome) > 0 {
      <span data-outcome={outcome} style.flex-grow={split.count(outcome)}></span>
    }
  </span>
}
