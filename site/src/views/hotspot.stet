import ../focus { Focus }
import ../selection

// A part of a drawing that works as a button, and puts something in focus.
pub view Hotspot(target: Focus, children: view(), ...g) {
  <g
    class="hotspot"
    role="button"
    tabindex="0"
    aria-pressed={selection.chosen == target}
    on.click={selection.toggle(target)}
    on.keydown.enter={selection.toggle(target)}
    on.keydown.space.prevent={selection.toggle(target)}
    ...
  >
    children()
  </g>
}
