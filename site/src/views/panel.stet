// The frame that each of the inspector's panels has.
import icons { Icon }

pub view Panel(
  title: Str,
  detail: Str,
  can_close: Bool = true,
  on.close,
  beside_title: view() = view() {},
  children: view(),
) {
  <div class="panel" id="panel">
    <header>
      <h2>{title}</h2>
      beside_title()
      if can_close {
        <button class="ghost icon small" aria-label="Close {title}" on.click={on.close()}>
          <Icon name={icons.x}/>
        </button>
      }
      <p>{detail}</p>
    </header>
    children()
  </div>
}
