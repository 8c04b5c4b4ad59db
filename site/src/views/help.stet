// Explains the idea, and lists the commands.
import icons { Icon }
import widgets/dialog
import widgets/shortcuts
import ../state/commands

pub view Help() {
  var is_open = false

  <button class="ghost" aria-label="How it works" on.click={@is_open = true}>
    <Icon name={icons.info}/><span class="wide-only">"How it works"</span>
  </button>
  if @is_open {
    <dialog.Dialog class="help" aria-label="How it works" on.close={@is_open = false}>
      <header class="row">
        <h2>"How it works"</h2>
        <button class="icon ghost end" aria-label="Close" on.click={@is_open = false}>
          <Icon name={icons.x}/>
        </button>
      </header>
      <Explanation/>
      <shortcuts.Sheet commands={commands.all}/>
    </dialog.Dialog>
  }
}

view Explanation() {
  <p>
    <strong>"Direction is pitch. "</strong>
    "Straight up is middle C, and once round clockwise is an octave. That's 1,200 cents (¢), and a "
    "piano has a key at every hundred. Most seeds land in between."
  </p>
  <p>
    <strong>"One angle makes everything. "</strong>
    "Each seed grows the same fraction of a turn past the last. At 7/12, the thirteenth lands "
    "exactly in line with the first, so the two merge into one key."
  </p>
  <p>
    <strong>"Type any angle. "</strong>
    "Give a fraction such as 7/12, a share of a turn such as 0.25, or degrees such as 137.5. A "
    "number below 1 is a share, unless you add the degree sign, as in 0.25°."
  </p>
  <p>
    <strong>"Some counts make scales. "</strong>
    "The gaps between the pitches never come in more than three sizes. At certain seed counts there "
    "are just two, like the tones and semitones of a piano's white keys. Pick one of those counts, "
    "and that many seeds turn gold, grow petals and take over your typing keys."
  </p>
  <p>
    <strong>"Type the size of a step. "</strong>
    "Under the ruler, type either step in cents, and the page finds the angle that gives it. The "
    "scale keeps its notes and its mode, and the other step changes to suit. For meantone, choose "
    "Piano and make the large step 193.2."
  </p>
  <p>
    <strong>"Any note can be home. "</strong>
    "A scale has a mode for each of its notes. In mode 2, seed 2 is home: it wears the blue ring, "
    "and the head turns so that it points up and sounds C. The steps are the same, but begin in "
    "another place, which is all that sets major apart from minor. Step through the modes with "
    "[ and ], the two keys to the right of P, or pick one from the list beside the scale."
  </p>
  <p>
    <strong>"Try this. "</strong>
    "Choose Piano and Organ, hold A, D and G, and turn the ring to hear a major chord bend. Or "
    "press ] twice, and hear it turn minor."
  </p>
}
