// Buttons that stand in for the keys on a touch screen.
import browser
import icons { Icon }
import ./controls { Control }
import ./rules/basilisk { Stride }

pub view TouchPad() {
  <div class="touch-pad">
    <HeldButton label="Slither left" control={:left}><Icon name={icons.arrow_left}/></HeldButton>
    <HeldButton label="Slither right" control={:right}><Icon name={icons.arrow_right}/></HeldButton>
    <HeldButton label="Spring" control={:spring}><Icon name={icons.arrow_up}/></HeldButton>
  </div>
}

fn finger(event: PointerEvent) -> Text { "finger {event.id}" }

// This is none over Spring, which isn't the name of a stride.
fn arrow_under(event: PointerEvent) -> Stride? {
  element = try document.element_from_point(event.client_x, event.client_y)
  button = try element.closest("[data-control]")
  Stride.from_name(try button.get_attribute("data-control"))
}

// The button that a finger comes down on hears of it until it's lifted, wherever it slides.
view HeldButton(label: Str, control: Control, children: view()) {
  <button
    aria-label={label}
    data-control={control.name}
    on.pointerdown={controls.hold(finger(event), control, event.time_stamp)}
    on.pointermove={controls.slide(finger(event), arrow_under(event))}
    on.pointerup={controls.release(finger(event))}
    on.pointercancel={controls.release(finger(event))}
    on.contextmenu={event.prevent_default()}
  >
    children()
  </button>
}
