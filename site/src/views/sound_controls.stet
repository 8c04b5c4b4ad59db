// The choice of voice, and the drone.
import icons { Icon }
import ../sound/speaker { Voice }
import ../state/playing

pub view SoundControls() {
  <div class="segmented" role="group" aria-label="Voice">
    for voice in Voice.all {
      <button aria-pressed={playing.voice == voice} on.click={playing.pick_voice(voice)}>
        {voice.label}
      </button>
    }
  </div>
  <button
    class="choice"
    aria-pressed={playing.is_droning}
    on.click={playing.set_droning(not playing.is_droning)}
  >
    <Icon name={icons.audio_waveform}/>"Drone"
  </button>
}
