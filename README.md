# Sunflower Scale Keyboard

A seed head that you can play, for anyone who's curious about the notes between a piano's keys. One turn is one octave, and each seed lies a fixed angle past the last, so its direction is its pitch. The page synthesizes its own sound.

- **Strum** by dragging over the seeds or petals, with the mouse or several fingers. The buttons under the flower play its spirals or its scale for you. Shift+← and Shift+→ play the head's next key down or up from the last note, even if it's outside the scale.
- **Turn the angle** with the outer ring, the slider or ← and →. You can also type it as 7/12, 0.25 or 137.5°, pick one of six angles, or let it drift. Notes that you're holding bend with it.
- **Pick a two-step scale** from the seed counts that the page has found. That many of the innermost seeds turn gold, grow petals and take over your typing keys, with middle C on the A key. ↑ and ↓ move the keys along the scale, and Escape stops everything.
- **Pick a mode** to make another of the scale's seeds home. Step through them with [ and ] or the buttons beside the scale, or go straight to one from the list. A chord that you're holding changes with it.
- **Type the size of a step** under the ruler, such as 193.2¢ for meantone's whole tone, and the page finds the angle.
- **Copy link** shares the angle, the seed count, the scale and the mode. They also last through a reload, though how far a drift has turned is only kept when it stops or you change something.

A head has 1 to 400 seeds, and a turn has at most 360,000 parts. If your scale disappears as you turn the angle or remove seeds, the nearest in size that the head has enough seeds for stands in for it, and the smaller wins a tie. The typing keys go by position, and are labeled as on a US keyboard. On a phone held sideways, the whole flower stays in view while the controls scroll beside it. In a high-contrast theme, the ruler's steps don't show, and held typing keys don't light.

A typed angle, or one in the page's address, has one of three forms:

- **A fraction,** such as 7/12, is exact.
- **A share of a turn** is a number from 0 up to, but not including, 1, with no degree sign. It's exact if it has at most 360,000 parts in its lowest terms, so 0.618 gives 309/500. Otherwise it's rounded as the same angle in degrees would be, so 0.142857 gives 1/7.
- **Degrees** are a number from 1 to 360, or any up to 360 that has a degree sign, which may follow a space. They become the simplest fraction that's the same to three decimals. So the 51.429 that the page shows gives 1/7 again, and 0.1° gives 1/3583.

Equal scales, such as the piano's twelve notes, aren't offered, since they have only one size of gap.

Seeds of one pitch are joined by a spoke. A press on a seed sounds that seed's key, and off the seeds, a press on a spoke sounds its own. In a head of more than 24 keys, the spokes are faint until they're played, so that the seeds and their spirals stand out. A press also sounds a key from the ground just beside it, except where that's beside a faint spoke and nearer to another key's seed than to its own. On a touch screen, the browser allows no sound until the first finger lifts, so a first strum sounds only the note that it ends on.

Where the spokes are faint, a moving finger starts a note only on a seed, as it's drawn, or on a petal. It keeps the key that it's holding while it stays on that key's seeds, on its spoke, which is wider while it's lit, or on the ground that a press would sound it from. Another key's seed takes over even where it lies on that spoke. With bold spokes or none, a moving finger sounds whatever a press would. In any head, a petal sounds from its whole wedge of the ring, including beside its tip.

A finger or the mouse keeps its note, or its silence, when the head turns under it, whether by a change of angle or of mode. Then, and all through a drift, **it counts as still until it's more than six pixels from where it was,** whatever passes beneath. Small moves add up, so a slow stroke still strums, six pixels at a time, and a tremor can complete a move that had stopped just short. In a drift, each such move sounds what's under the finger. After any other turn, it keeps its note until it also moves onto something other than what the turn brought beneath it. From then on, as on any still head, the least move counts. A change of seed count isn't a turn, unless it moves home, so a tremor can strike a note after one.

Each row of typing keys climbs the scale from left to right. If the scale has at most ten notes, each row starts an octave above the one below, and otherwise it goes on from where that one ends. The A key can be moved a row at a time, from an octave below middle C to two above it, and goes back when the scale's size changes. A key that would be four octaves or more above middle C is blank.

↑ and ↓ move the typing keys wherever the focus is, except in a text field and the help. A slider that you've clicked or tabbed to keeps ← and →, even with Shift, and Home and End. Once Enter has accepted a typed angle or step, all the keys work as on a fresh page, where ← and → nudge it by 0.01°.

A key that's still holding a note doesn't repeat into any field. A finger that lands on the flower, its ring or a typing key leaves a field at once, as the mouse does, so that its text is accepted or refused. The finger then plays the key that it landed on, in the new tuning, or turns the ring.

One Escape does all of its work wherever the focus is, with or without a modifier such as Shift, even as it closes the help, the list of modes or a message. It puts back the figures in all three fields, and removes their advice.

Escape, or hiding the tab, stops everything. Within a quarter of a second, and with no click, the held notes, the drone, the tones that were ringing and the echo are gone for good. The next note sounds at once and in full, with its own echo, and coming back to the tab starts nothing. Lifting a finger or a key lets its tone ring out. If the page only loses the focus and stays in view, it lets go of the notes that you're holding in the same way, and the drone, the drift and a scale or spiral that it's playing carry on.

No tone that's sounding ends with a click. The page's very first note swells in over a tenth of a second. So can a note that follows Escape, another note and Escape again, if all four come within a fifth of a second.

## Modes

A scale of N notes has N modes, and in mode K, seed K is **home**, which is marked. The whole head turns, with its spokes, spirals and petals, so that home points straight up and sounds middle C. Every seed's direction is still its pitch, and the same seeds are gold and keep their numbers. The ring, with its names and its knob, stays put.

The typing keys, the ruler and the Scale button go up from home. The first Shift+← or Shift+→, the first sample of a voice and the spiral buttons begin on it too. If home is partway along a spiral, that spiral is played from there outward, and the next ones in full. The drone stays on its C. Changing the mode starts no note, stops neither a drift nor what the page is playing, and keeps any move made with ↑ and ↓.

[ and ] are the two keys to the right of P, and work wherever the typing keys do. They and the buttons step once for each press, from the mode in use, and wrap round. On a touch screen, the two buttons work while other fingers hold notes, though the list only opens for a lone finger. A scale of five large steps (L) and two small (s) shows its mode's name, at any angle: LLLsLLs is Lydian, LLsLLLs Major, LLsLLsL Mixolydian, LsLLLsL Dorian, LsLLsLL Minor, sLLLsLL Phrygian and sLLsLLL Locrian.

The mode that you picked is kept as the angle, the seeds and the scale change. While the scale has too few notes for it, the scale's last mode stands in. With no scale, seed 1 is home and the mode can't be changed. Piano and Mavila pick mode 2, and the other four angles pick mode 1. The address has the picked mode, as `&mode=2`, and leaves out mode 1. One that isn't a whole number from 1 to 400 is 1.

Held notes bend with their seeds as the angle turns, so home stays still. Since direction is pitch, a held note jumps an octave when its seed passes home. When you step or go straight to another mode, a held note of the scale keeps its place, counted up from home, and its octave, and glides to its new pitch without sounding again. Any other is let go. If home moves for any other reason, they're all let go. The readout follows a note that glides, and otherwise stays with its seed.

## Typing a step

The sizes of the large and the small step are fields. Each takes a number of cents above zero, with up to three decimals, not counting zeros at the end, and with or without a ¢ after it. The page sets the angle at which that step has that size, and the other step changes to suit. The angle is exact if it fits in 360,000 parts. Otherwise it's the nearest that does, and of two that are equally near, the one with more parts.

The scale keeps its number of notes, its seeds' order round the head, its order of large and small steps, and its mode. If it was standing in for another count, it becomes the picked one. The seed count and the picked mode stay, held notes bend, and the address follows.

A size that can't keep the scale is refused, with advice:

- **It's out of range.** The large step has to stay larger than the small, and the small larger than nothing. So with five large and two small, the large is over 171.429¢ and under 240¢.
- **It's so near a limit that the nearest angle is the limit itself.** With one large and three small, a small step of 0.001¢ would be rounded to nothing.
- **The scale has two steps only at this exact angle,** as 8 to 11 notes have at 7/12. Any turn would split its small steps into two sizes, so it takes no size that would move the angle.

The fields behave as the angle's does. Going into one stops a drift, and no key plays while it has the focus. Enter or leaving accepts the text, and Escape puts the figure back. A figure that hasn't been edited changes nothing, but one that's typed again counts, since what's shown is rounded. Refused text changes nothing that you hear or share. It stays, with its advice over the ruler's piano, until you press Escape, edit the other step, or change the angle or the scale.

## The rules

An angle is a pair of whole numbers, and so every pitch and gap is a whole number of parts of an octave. The rules below are **proved** for every angle, seed count and mode.

Most are about the functions that work out an answer. That the page gives them the right values, and then draws and plays what they return, is **only tested**. So is reading anything that you type. Each rule names any other gap of its own.

Angles and scales:

- **Every angle is in its lowest terms** (`angle.stet`). Finding the fraction for a place on the dial is only tested.
- **A share of a turn that fits in 360,000 parts becomes exactly that angle** (`angle.stet`). Rounding any other is only tested.
- **Seeds with the same pitch merge into exactly one key.** Every seed is on a key of its own pitch, no two keys have the same pitch, and every key has a seed. Each seed begins a new key until every part of the turn has one (`head.stet`).
- **The gaps always total one octave,** and none is empty (`head.stet`). A scale's large and small steps, as they're counted, total one octave too (`scale.stet`). Showing them in cents is only tested.
- **A two-step scale has exactly two sizes of gap.** No other kind of scale can be made. The search finds every seed count that gives one, in rising order, and no other count (`scale.stet`).
- **An offered count is its scale's number of notes,** one for each of that many innermost seeds. A seed counts as gold if it has one of their pitches, and not otherwise (`scale.stet`, `head.stet`).
- **The scale that you picked is kept while it's offered and the head has enough seeds for it.** Otherwise the nearest such scale stands in, and the smaller wins a tie. You're left with no scale only if none fits the head (`scale.stet`).

Modes:

- **In every mode, home is middle C and the scale's first note.** The gaps are mode 1's in the same order, starting from home, and each seed's pitch is one angle further round than the last's (`head.stet`, `mode.stet`).
- **A change of mode keeps the scale's angle, its size, its two steps and its gold seeds,** and the offered counts are right in every mode (`mode.stet`, `scale.stet`). Picking a mode leaves the angle, the seed count and the picked scale alone, and starts no tone (`tuning.stet`, `playing.stet`). That nothing else on the page then changes them or starts one is only tested.
- **The mode that you picked is used if the scale has it.** Otherwise the last stands in, or mode 1 if there's no scale. Stepping wraps round (`mode.stet`). That the page remembers the picked mode, and the modes' names, are only tested.
- **In a change of mode, a note of the scale keeps its place and its octave,** and no other note is carried over. So a held typing key is given the note that it would play if you pressed it again (`mode.stet`). The glide, and letting go of the others, are only tested.

Typing a step:

- **A size that's accepted keeps the scale:** its number of notes, its home, and the order of its seeds and of its large and small steps. This is checked on every call, and the size is refused otherwise. The scale is still offered at the new angle, so no other has to stand in (`step_size.stet`).
- **When a size is accepted, no other angle that keeps the scale comes nearer to it** (`step_size.stet`, `angle.stet`, `shape.stet`). That a good size is accepted at all, and which of two equally near angles is taken, are only tested.
- **Setting a size leaves the seed count and the picked mode alone.** One that can't keep the scale leaves the angle and the picked scale alone too (`tuning.stet`). That an accepted size does set those two, that unreadable text changes nothing, and how the fields behave, are only tested.

Playing:

- **Every typing key has the note that's described above, and is blank only where that says.** A row skips no note of the scale, and every note can be brought onto the row that begins with A. After any move that's allowed, A plays, and no key is more than two octaves below middle C (`layout.stet`). Which key of your keyboard is which, and exactly how far they may move, are only tested.
- **A press on a seed finds the key of that seed's pitch,** whatever spokes run under it. Where seeds overlap, the nearest center wins, even if that seed is drawn underneath, and an exact tie is left open. Unless the spokes are bold, a press on the head finds a key other than the nearest seed's only on that key's spoke (`disc.stet`).
- **Among faint spokes, a moving finger starts no note but that of a seed or a petal that it's on.** In any head, a finger that comes onto a seed from off its key is then holding its pitch, and again the nearest center wins (`stroke.stet`). After Escape, a finger that slides along a bold spoke hasn't left its key, and stays silent.
  - Both rules about a moving finger cover one small step of a stroke. Dividing a stroke into steps, when a held key is kept, and all that happens when the head turns under a finger, are only tested.
  - For presses and strokes alike, the geometry is only tested: where the seeds, spokes and petals are, how far a finger is from each, and which heads have bold spokes.
- **A note's piano name and cents add up to its pitch,** to within half a cent, and it's never more than 50 cents from that name (`note.stet`). The twelve names, and writing the label, are only tested.

Sound:

- **No tone starts while the browser says that the tab is hidden** (`playing.stet`, `app.stet`).
- **Stopping everything asks the synthesizer for silence, and starts no tone.** Nothing else asks for silence (`commands.stet`, `app.stet`). That Escape and hiding the tab do stop everything is only tested.
- **A note that's played in a visible tab asks the synthesizer for its own frequency, and no other** (`playing.stet`). The formula for that frequency, the drone's pitch and bending are only tested.
- **Every tone that starts is listed, as held or as the drone, so that it can be released.** Letting go of one note releases its tone and no other, letting go of everything releases all that are listed as held, and turning off the drone releases that (`playing.stet`). That a tone stays listed while others come and go is only tested. So is that lifting a finger or a key, Escape and leaving the page do let go.

The proofs are about calls that return, and don't rule out a panic. Those about sound cover what the synthesizer is asked for, and not what it then plays. They also rely on Stet's experimental model of a page. A range that the compiler can't prove, such as that the dial's fraction has at most 360,000 parts, is **checked at run time**.

These are also **only tested**:

- finding the spirals;
- that a press on a spoke sounds its key off the seeds, that a petal sounds its note, and that open ground is silent;
- that a stroke, however quick, sounds each seed whose center it crosses, and each petal that's a fifth of a cent or more from the next. It may miss a seed that it only grazes;
- that the keyboard alone can play every key of a head;
- that the tuning and the mode last through a reload;
- that the page fits 1366×768, and that the mode's controls and the steps' fields fit a phone;
- that a head never has more than three sizes of gap;
- that ↑ and ↓ never change the angle or the seed count;
- that a held key types nothing, that a finger leaves a field before it plays, and that Escape clears the fields;
- that notes stop when a gesture is interrupted.

Four scripts play the built site in Chromium, and **listen** to what it sends to the loudspeaker:

- `test/sound.mjs` hears that each voice, a chord, the drone, a bent note and a chord that changes mode are within a cent of their pitches, and that a released tone falls silent and its oscillator ends. The harp and the chime have to fade before they end, and Escape has to end every oscillator.
- `test/first_touch.mjs` hears that the notes of a first touch don't pile up while the browser allows no sound.
- `test/leaving.mjs` hears that a hidden tab falls silent and coming back starts nothing, and that a page which only loses the focus lets go of the held notes and carries on with the rest. A frame takes the focus there, since another window can't in headless Chromium. It also hears that a note stops when the mouse is let go outside the window.
- `test/stopping.mjs` records every sample, on a clock of its own. It hears that a tone of each voice fades before it ends, whether it's let go or cut short. It also hears that Escape and hiding the tab bring silence in time, with no click, that the next note sounds as it would alone, and that a strum across a full head doesn't clip.

Nothing checks how the voices sound beyond that, such as their timbre or how loud they seem.

## Working on it

It's written in Stet, whose pages are experimental. This one has only been tried in Chromium. You'll need Node 22.15 or later, and Chromium for some of the tests.

    stet run --watch     # serves the page, and shows each change that you save
    stet test            # runs the tests
    stet test --scripts  # also listens to the built site, and needs no sound card
    stet prove           # proves the rules
    stet release         # writes the site to site/dist

In site/src, rules/ has the arithmetic and geometry, with no vars or views. state/ has what the player has set and is playing, views/ draws it, and sound/ is the synthesizer, behind a port that the page tests listen to. The scripts in test/ are JavaScript, since a page test can neither hear Web Audio nor take the focus from the page.

The page uses Stet's look, icons, dialog, popover, toasts and shortcuts. The note keys, and [ and ], don't go through shortcuts, which matches characters and hears only a press, since they go by position and a note needs its release. Escape is heard on the window instead, since the dialog, the popover and a toast each keep the one that closes them. The modes are buttons in a popover, since a select or a combobox would keep the typing keys for itself while it had the focus. The page leaves out tooltips, since a press hides one and the seeds are there to be pressed. A readout under the flower names each note instead.
