// The scale unrolled above one octave of a piano, to show where its notes fall between the keys.
import ../rules/note { piano_names }
import ../rules/scale { Scale }
import ../state/playing

// The piano runs from C to C, and each key's pitch is at its middle.
const piano_keys = 13

pub view Ruler(scale: Scale) {
  live pattern = scale.head.gaps().map(gap => Text(scale.step_of(gap).name)).join(", ")

  <div class="ruler" role="img" aria-label="The steps up from C: {@pattern}">
    <div class="octave" class.crowded={scale.size() > 40}>
      for i, gap in scale.head.gaps() key i {
        <div
          class="step step-{scale.step_of(gap).name}"
          class.lit={playing.is_lit(scale.head.keys[i].first_seed)}
          style.flex-grow={gap}
        ></div>
      }
    </div>
    <div class="piano">
      for i in 0..piano_keys {
        name = piano_names[i % piano_names.size]
        <div class.black={name.char_count() > 1}>{name}</div>
      }
    </div>
  </div>
}
