// The figures that the comparison gives for a task, or for several together.
import icons { Icon }
import ../rules/comparison { Both }
import ../rules/progress { Change, points_between }
import ../rules/traffic { Split, percent }
import ../rules/verdict { Outcome }
import ./split_bar { SplitBar }

pub view Success(split: Split) {
  live outcomes = Outcome.all.map(it => "{split.count(it)} {it.name}").join(", ")

  <span class="success-rate">
    if split.total() == 0 {
      <span class="muted">"No attempts"</span>
    } else {
      <b>"{percent(split.found(), split.total())} "</b>
      <span class="muted">"{split.found().with_commas()} of {split.total().with_commas()}"</span>
      <span class="outcome-bar" role="img" aria-label={@outcomes} data-tip={@outcomes}>
        <SplitBar split={split}/>
      </span>
    }
  </span>
}

pub view Points(splits: Both<Split>) {
  <span class="points">
    match points_between(splits.before, splits.after) {
      none => <span class="muted">"None"</span>
      some(points) if points > 0 => "+{points}"
      some(points) if points < 0 => "−{-points}"
      some(_) => "0"
    }
  </span>
}

pub view ChangeBadge(change: Change) {
  <span class="change" data-change={change}>
    match change {
      :better => <Icon name={icons.trending_up}/>
      :worse => <Icon name={icons.trending_down}/>
      :chance => <Icon name={icons.dices}/>
      :too_few => <Icon name={icons.circle_dashed}/>
    }
    {change.label}
  </span>
}
