// Lists of places in the menu, each with how many attempts it had.
import ../dashboard
import ../in_view/show_label { pick_label }
import ../rules/ranking { Count }
import ../rules/study { WhatIf }

// A long tail of ones would push the rest of a report out of sight.
const shown_at_first = 4

// With `what_if_for`, each place offers to become another answer to that task. With
// `has_short_names`, places are named as in the ranking, and not by their whole addresses.
pub view Places(
  counts: [Count],
  otherwise: Str,
  what_if_for: Size? = none,
  has_short_names: Bool = false,
) {
  var shows_all = false

  if counts.is_empty() { <p class="muted">{otherwise}</p> }
  for i, count in counts if @shows_all or i < shown_at_first {
    name = if has_short_names {
      dashboard.label_names[count.label]
    } else {
      dashboard.study.menu.full_name(count.label)
    }

    <div class="line">
      <button class="plain place" on.click={pick_label(count.label)}>
        <span>"{name} "</span>
        <b>{count.attempts}</b>
      </button>
      if what_if_for is some(task_id) {
        <button
          class="small what-if"
          aria-label="What if “{dashboard.study.tasks[task_id].name}” were also in {name}?"
          data-tip="Count this as correct too, and judge the attempts again"
          on.click={dashboard.suppose(WhatIf { task_id, answer: count.label })}
        >
          "What if?"
        </button>
      }
    </div>
  }
  if counts.size > shown_at_first {
    <button class="link more" on.click={@shows_all = not @shows_all}>
      if @shows_all { "Show fewer" } else { "Show {counts.size - shown_at_first} more" }
    </button>
  }
}
