// Tells the player when the browser won't save. Stet's own notice floats over the buttons, so each
// screen has this one in its layout instead.
import ./saves
import ./sound

pub view SaveNotice() {
  if saves.has_failed or sound.has_failed_to_save {
    <p class="save-notice" role="alert">"The game couldn't be saved on this device."</p>
  }
}
