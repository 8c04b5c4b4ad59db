// Buttons that have the page play the scale, or strum its spirals.
import icons { Icon }
import ../rules/spirals { Winding }
import ../state/autoplay { Piece }
import ../state/tuning

pub view PlayButtons() {
  <div class="choices" role="group" aria-label="Play for me">
    if tuning.scale is not none { <PlayButton piece={:scale} label="Scale"/> }
    for winding in Winding.all {
      family = tuning.families.first_where(one => one.winding == winding) else continue
      label = family.arm_count.with_noun("{winding.name} spiral", "{winding.name} spirals")
      <PlayButton piece={:spirals(winding)} label={label}/>
    }
  </div>
}

view PlayButton(piece: Piece, label: Str) {
  live is_playing = autoplay.piece == piece

  <button class="choice" aria-pressed={@is_playing} on.click={autoplay.toggle(piece)}>
    <Icon name={if @is_playing { icons.square } else { icons.play }}/>{label}
  </button>
}
