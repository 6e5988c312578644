// Buttons that stand in for the keys on a touch screen.
import icons { Icon }
import ./controls { Control }

pub view TouchPad() {
  <div class="touch-pad">
    <HeldButton label="Slither left" control={:left}><Icon name={icons.arrow_left}/></HeldButton>
    <HeldButton label="Slither right" control={:right}><Icon name={icons.arrow_right}/></HeldButton>
    <HeldButton label="Spring" control={:spring}><Icon name={icons.arrow_up}/></HeldButton>
  </div>
}

view HeldButton(label: Str, control: Control, children: view()) {
  <button
    aria-label={label}
    on.pointerdown={controls.hold(label, control, event.time_stamp)}
    on.pointerup={controls.release(label)}
    on.pointerleave={controls.release(label)}
    on.pointercancel={controls.release(label)}
    on.contextmenu={event.prevent_default()}
  >
    children()
  </button>
}
