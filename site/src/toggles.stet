import icons { Icon }
import ./saved

pub view Toggles() {
  <div class="toggles">
    <button
      class="ghost icon"
      aria-label="Show the grains"
      data-tip="Show each grain, and the exposed faces"
      aria-pressed={saved.settings.shows_grains}
      on.click={saved.toggle_grains()}
    >
      <Icon name={icons.microscope}/>
    </button>
    <button
      class="ghost icon"
      aria-label="Sound"
      data-tip="Turn the sound on or off"
      aria-pressed={saved.settings.has_sound}
      on.click={saved.toggle_sound()}
    >
      <Icon name={if saved.settings.has_sound { icons.volume_2 } else { icons.volume_x }}/>
    </button>
  </div>
}
