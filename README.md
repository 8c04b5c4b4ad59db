# Sunflower Scale Keyboard

This page is a sunflower's seed head that you can play. It's for anyone who's curious about the notes between a piano's keys, and it synthesizes its own sound.

One turn is one octave, and each seed lies a fixed angle past the last, so its direction is its pitch. You set the angle and the number of seeds, and strum along the spirals. The page finds the seed counts that give just two sizes of step, and lays those scales on your typing keys.

## Run it

You'll need Stet, and Node 22.15 or later. Stet's pages are experimental, and this one has only been tried in Chromium. In this folder, run:

    stet run --watch

Then open <http://127.0.0.1:8080>, and try this. The readout under the flower gives each note's frequency.

1. Click **Piano**, which sets the angle to 7/12 of a turn. Press A, S, D, F, G, H, J and K, and you'll hear a major scale from middle C.
2. Press ] three times to reach the minor mode, and play the same keys.
3. Press [ three times to go back. Under the ruler, type 193.2 as the large step, and press Enter. The angle becomes 1161/2000, and the same keys now play between the piano's, in meantone.

| Hertz | A | S | D | F | G | H | J | K |
|-|-|-|-|-|-|-|-|-|
| 1. Major | 261.6 | 293.7 | 329.6 | 349.2 | 392.0 | 440.0 | 493.9 | 523.3 |
| 2. Minor | 261.6 | 293.7 | 311.1 | 349.2 | 392.0 | 415.3 | 466.2 | 523.3 |
| 3. Meantone | 261.6 | 292.5 | 327.0 | 349.9 | 391.2 | 437.4 | 489.1 | 523.3 |

Now drag over the seeds to strum them, or hold a chord and drag the outer ring to bend it. Escape stops everything.

## What's proved, and what's only tested

The arithmetic of the scales is **proved**, for every angle, seed count and mode. Seeds with the same pitch merge into exactly one key, the gaps always total one octave, and the search finds just the seed counts whose gaps have two sizes. It's also proved which note a scale puts on each typing key, that a change of mode keeps the scale, and that no tone starts while the browser says that the tab is hidden.

The page around that arithmetic is **only tested**. That includes what it draws, reading what you type, how the fields behave, the flower's geometry, a trembling finger, and the sound that comes out. Nothing checks the voices' timbre, or how loud they seem.

Below, a rule is proved only as far as its section says so. Most proofs are about the function that works out an answer, so it's only tested that the page gives it the right values and uses what it returns. They're about calls that return, and don't rule out a panic. A range that the compiler can't prove, such as that the dial's fraction has at most 360,000 parts, is checked at run time.

## The rules

### The angle

An angle is a fraction of a turn, with at most 360,000 parts, so every pitch and gap is a whole number of parts of an octave. You can turn it with the outer ring or the slider, nudge it by 0.01° with ← and →, pick one of six angles, or let it drift.

A typed angle, or one in the page's address, has one of three forms:

- **A fraction,** such as 7/12, is exact.
- **A share of a turn** is a number from 0 up to, but not including, 1, with no degree sign. It's exact if it has at most 360,000 parts in its lowest terms, so 0.618 gives 309/500. Otherwise it's rounded as the same angle in degrees would be, so 0.142857 gives 1/7.
- **Degrees** are a number from 1 to 360, or any up to 360 that has a degree sign, which may follow a space. They become the simplest fraction that's the same to three decimals. So the 51.429 that the page shows gives 1/7 again, and 0.1° gives 1/3583.

**Proved** (`angle.stet`, `typed_angle.stet`): every angle is in its lowest terms, and a share that fits becomes exactly that angle. Rounding any other, and finding the fraction for a place on the dial, are only tested.

### Seeds and scales

A head has 1 to 400 seeds. Seeds of one pitch are one **key**, and are joined by a spoke. In a head of more than 24 keys, the spokes are faint until they're played, so that the seeds and their spirals stand out.

A head never has more than three sizes of gap, and the page offers each seed count that gives exactly two. Equal scales, such as the piano's twelve notes, have only one, so they aren't offered. When you pick a count, that many of the innermost seeds turn gold, grow petals and take over your typing keys.

The scale that you picked is kept while it's offered and the head has enough seeds for it. Otherwise the nearest such scale in size stands in, and the smaller wins a tie. You're left with no scale only if none fits the head.

**Proved** (`head.stet`, `scale.stet`, `note.stet`):

- Every seed is on a key of its own pitch, no two keys have the same pitch, and every key has a seed. Each seed begins a new key until every part of the turn has one.
- No gap is empty, and the gaps total one octave, as do a scale's large and small steps when they're counted. Showing them in cents is only tested.
- Every scale has exactly two sizes of gap. The search finds every count that gives one, in rising order, and no other.
- An offered count is its scale's number of notes, and a seed counts as gold just if it has one of their pitches.
- The picked scale is kept, or another stands in, as above.
- The piano name and the cents that label a note add up to its pitch, to within half a cent, and it's never more than 50 cents from that name. The twelve names, and writing the label, are only tested.

### Modes

A scale of N notes has N modes, and in mode K, seed K is **home**, which is marked. The whole head turns, with its spokes, spirals and petals, so that home points straight up and sounds middle C. The seeds keep their numbers, and the ring, with its names and its knob, doesn't turn. The typing keys and the ruler go up from home.

You can go straight to a mode from the list, or step with [ and ] or the buttons beside it. Each press steps once from the mode in use, and wraps round. On a touch screen, the two buttons work while other fingers hold notes, though the list only opens for a lone finger. Changing the mode starts no note, and stops neither a drift nor what the page is playing.

The mode that you picked is kept as the angle, the seeds and the scale change. While the scale has too few notes for it, the scale's last mode stands in. With no scale, seed 1 is home and the mode can't be changed. Piano and Mavila pick mode 2, and the other four angles pick mode 1.

A scale of five large steps (L) and two small (s) shows its mode's name, at any angle: LLLsLLs is Lydian, LLsLLLs Major, LLsLLsL Mixolydian, LsLLLsL Dorian, LsLLsLL Minor, sLLLsLL Phrygian and sLLsLLL Locrian.

**Proved** (`head.stet`, `mode.stet`, `scale.stet`, `tuning.stet`, `playing.stet`):

- In every mode, home is middle C and the scale's first note. The gaps are mode 1's in the same order, starting from home, and each seed's pitch is one angle further round than the last's.
- A change of mode keeps the scale's angle, its size, its two steps and its gold seeds, and the offered counts are right in every mode.
- Picking a mode leaves the angle, the seed count and the picked scale alone, and starts no tone. That nothing else on the page then changes them or starts one is only tested.
- The picked mode is used, or another stands in, as above, and stepping wraps round. Remembering the picked mode, and the modes' names, are only tested.

### Typing the size of a step

The large and the small step each have a field under the ruler. It takes a number of cents above zero, with up to three decimals, not counting zeros at the end, and with or without a ¢ after it. The page sets the angle at which that step has that size, and the other step changes to suit. The angle is exact if it fits in 360,000 parts. Otherwise it's the nearest that does, and of two that are equally near, the one with more parts.

The scale keeps its number of notes, its seeds' order round the head, its order of large and small steps, and its mode. If it was standing in for another count, it becomes the picked one. The seed count and the picked mode stay.

A size that can't keep the scale is refused, for one of three reasons:

- **It's out of range.** The large step has to stay larger than the small, and the small larger than nothing. So with five large and two small, the large is over 171.429¢ and under 240¢.
- **It's so near a limit that the nearest angle is the limit itself.** With one large and three small, a small step of 0.001¢ would be rounded to nothing.
- **The scale has two steps only at this exact angle,** as 8 to 11 notes have at 7/12. Any turn would split its small steps into two sizes, so it takes no size that would move the angle.

**Proved** (`step_size.stet`, `find_angle.stet`, `shape.stet`, `tuning.stet`):

- A size that's accepted keeps the scale's number of notes, its home, and the order of its seeds and steps. This is checked on every call, and the size is refused otherwise. The scale is still offered at the new angle, so no other has to stand in.
- No other angle that keeps the scale comes nearer to an accepted size. That a good size is accepted at all, and which way a tie goes, are only tested.
- Setting a size leaves the seed count and the picked mode alone, and one that can't keep the scale leaves the angle and the picked scale alone too. That an accepted size does set those two, and that unreadable text changes nothing, are only tested.

### The three text fields

The angle's field and the two steps' follow the same rules.

- **Going into a field** stops a drift. No key plays while it has the focus, and a key that's still holding a note doesn't repeat into it.
- **Enter, or leaving the field,** accepts the text or refuses it. Once Enter has accepted it, all the keys work as on a fresh page.
- **A figure that hasn't been edited** changes nothing. One that's typed again counts, since a step's figure is rounded.
- **Refused text** changes nothing that you hear or share. It stays, with its advice, until you press Escape or change the angle. A step's advice covers the ruler's piano, and its text also goes when you edit the other step or the scale changes. While you correct the text, its advice stays.
- **A finger that lands on the flower, its ring or a typing key** leaves a field at once, as the mouse does. It then plays the key that it landed on, in the new tuning, or turns the ring.

### The keyboard

The typing keys go by position, and are labeled as on a US keyboard. Middle C begins on the A key, and each row climbs the scale from left to right. If the scale has at most ten notes, each row starts an octave above the one below, and otherwise it goes on from where that one ends. A key that would be four octaves or more above middle C is blank.

- **↑ and ↓** move the typing keys a row at a time, so that A can go from an octave below middle C to two above it. The move lasts through a change of mode, and is undone when the scale's size changes. These two work wherever the focus is, except in a text field and the help, and never change the angle or the seed count.
- **Shift+← and Shift+→** play the head's next key down or up from the last note, even if it's outside the scale, so the keyboard alone can play every key. With no last note, they play home.
- **[ and ],** which step the mode, are the two keys to the right of P. They work wherever the typing keys do.
- **A slider** that you've clicked or tabbed to keeps ← and →, even with Shift, and Home and End.

**Proved** (`layout.stet`): every typing key has the note that's described above, and is blank only where that says. A row skips no note of the scale, and every note can be brought onto the row that begins with A. After any move that's allowed, A plays, and no key is more than two octaves below middle C. Which key of your keyboard is which, and exactly how far they may move, are only tested.

### Pressing and strumming

You can strum the seeds and the petals with the mouse or several fingers, and their notes stop if a gesture is interrupted.

A press on a seed sounds that seed's key, whatever spokes run under it. Where seeds overlap, the nearest center wins, even if that seed is drawn underneath. Off the seeds, a press on a spoke sounds its own key. A press also sounds a key from the ground just beside it, except where that's beside a faint spoke and nearer to another key's seed than to its own. Open ground is silent. A petal sounds from its whole wedge of the ring, including beside its tip.

With bold spokes or none, a moving finger sounds whatever a press would. Where the spokes are faint, it starts a note only on a seed, as it's drawn, or on a petal. It keeps the key that it's holding while it stays on that key's seeds, on its spoke, which is wider while it's lit, or on the ground that a press would sound it from. Another key's seed takes over even where it lies on that spoke.

A stroke, however quick, sounds each seed whose center it crosses, and each petal that's a fifth of a cent or more from the next. It may miss a seed that it only grazes. After Escape, a finger that slides along a bold spoke hasn't left its key, and stays silent.

**Proved** (`disc.stet`, `stroke.stet`):

- A press on a seed finds the key of that seed's pitch, though an exact tie between two centers is left open. Unless the spokes are bold, a press on the head finds a key other than the nearest seed's only on that key's spoke.
- In one small step of a stroke among faint spokes, a finger starts no note but that of a seed or a petal that it's on. In any head, a step that comes onto a seed from off its key leaves the finger holding its pitch, and again the nearest center wins.

Dividing a stroke into steps, and when a held key is kept, are only tested. So is the geometry: where the seeds, spokes and petals are, how far a finger is from each, and which heads have bold spokes.

### When the head turns under a finger

A finger or the mouse keeps its note, or its silence, when the head turns under it, whether by a change of angle or of mode. Then, and all through a drift, **it counts as still until it's more than six pixels from where it was,** whatever passes beneath. Small moves add up, so a slow stroke still strums, six pixels at a time, and a tremor can complete a move that had stopped just short.

In a drift, each such move sounds what's under the finger. After any other turn, it keeps its note until it also moves onto something other than what the turn brought beneath it. From then on, as on any still head, the least move counts.

A change of seed count isn't a turn, unless it moves home, so a tremor can strike a note after one.

### Held notes

Held notes bend with their seeds, however the angle is changed, and home stays still. Since direction is pitch, a held note jumps an octave when its seed passes home.

When you step or go straight to another mode, a held note of the scale keeps its place, counted up from home, and its octave, and glides to its new pitch without sounding again. Any other is let go. If home moves for any other reason, they're all let go. The readout follows a note that glides, and otherwise stays with its seed.

**Proved** (`mode.stet`): in a change of mode, a note of the scale keeps its place and its octave, and no other note is carried over. So a held typing key is given the note that it would play if you pressed it again. Bending, the glide and letting go of the others are only tested.

### What the page plays for you

The buttons under the flower play its scale or its spirals, beginning on home. If home is partway along a spiral, that spiral is played from there outward, and the next ones in full. A voice's first sample is home too, and the drone is C in every mode. Finding the spirals is only tested.

### Escape, and leaving the page

**Escape, or hiding the tab, stops everything.** Within a quarter of a second, and with no click, the held notes, the drone, the tones that were ringing and the echo are gone for good. The next note sounds at once and in full, with its own echo, and coming back to the tab starts nothing.

Escape also puts back the figures in all three fields, and removes their advice. One press does all of its work wherever the focus is, with or without a modifier such as Shift, and even as it closes the help, the list of modes or a message.

If the page only loses the focus and stays in view, it lets go of the notes that you're holding, and they ring out. The drone, the drift and a scale or spiral that it's playing carry on.

### Sound

Lifting a finger or a key lets its tone ring out, and no tone that's sounding ends with a click. The page's very first note swells in over a tenth of a second. So can a note that follows Escape, another note and Escape again, if all four come within a fifth of a second.

On a touch screen, the browser allows no sound until the first finger lifts, so a first strum sounds only the note that it ends on.

**Proved** (`playing.stet`, `commands.stet`, `app.stet`), of what the synthesizer is asked for and not of what it then plays, and relying on Stet's experimental model of a page:

- No tone starts while the browser says that the tab is hidden.
- Stopping everything asks for silence, and starts no tone. Nothing else asks for silence. That Escape and hiding the tab do stop everything is only tested.
- A note that's played in a visible tab asks for its own frequency, and no other. The formula for that, and the drone's pitch, are only tested.
- Every tone that starts is listed, as held or as the drone. Letting go of one note releases its tone and no other, letting go of everything releases all that are listed as held, and turning off the drone releases that. It's only tested that a tone stays listed while others come and go, and that lifting a finger or a key, Escape and leaving the page do let go.

### Links and reloads

The page's address follows the angle, the seed count, the scale and the mode, so they last through a reload, and **Copy link** shares them. How far a drift has turned is only kept when it stops or you change something.

The address has the picked mode, as `&mode=2`, and leaves out mode 1. One that isn't a whole number from 1 to 400 is 1.

### Screens

The page fits 1366×768, and the mode's controls and the steps' fields fit a phone. On a phone held sideways, the whole flower stays in view while the controls scroll beside it. In a high-contrast theme, the ruler's steps don't show, and held typing keys don't light.

## Working on it

Some of the tests need Chromium.

    stet run --watch     # serves the page, and shows each change that you save
    stet test            # runs the tests
    stet test --scripts  # also listens to the built site, and needs no sound card
    stet prove           # proves the claims
    stet release         # writes the site to site/dist

In site/src, rules/ has the arithmetic and geometry, with no vars or views. state/ has what the player has set and is playing, views/ draws it, and sound/ is the synthesizer, behind a port that the page tests listen to. Those tests share helpers.tests.

A page test can neither hear Web Audio nor take the focus from the page, so four scripts in test/ play the built site in Chromium, and listen to it:

- `sound.mjs` hears that voices, chords, the drone, bends and glides are within a cent of their pitches, and that tones fade and their oscillators end.
- `first_touch.mjs` hears that the notes of a first touch don't pile up while the browser allows no sound.
- `leaving.mjs` hides the tab, takes the focus away, and lets go of the mouse outside the window. A frame takes the focus, since another window can't in headless Chromium.
- `stopping.mjs` records every sample. It hears that each voice fades before it ends, that Escape and hiding the tab bring silence in time and with no click, that the next note sounds as it would alone, and that a full strum doesn't clip.

Some spec functions and slow models, such as `has_same_shape`, `miss`, `is_touched`, `steps_up` and `slow_angle`, look like copies of the code that they check. Keep them apart from it, so that one slip can't change both.

The page uses Stet's look, icons, dialog, popover, toasts and shortcuts, except in these places:

- The note keys, and [ and ], don't go through shortcuts, which matches characters and hears only a press. They go by position, and a note needs its release.
- Escape is heard on the window, since the dialog, the popover and a toast each keep the one that closes them.
- The modes are buttons in a popover, since a select or a combobox would keep the typing keys for itself while it had the focus.
- There are no tooltips, since a press hides one and the seeds are there to be pressed. The readout names each note instead.
