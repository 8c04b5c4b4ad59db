# Sunflower Scale Keyboard

A seed head that you can play, for anyone who's curious about the notes between a piano's keys. One turn is one octave, and each seed lies a fixed angle past the last, so its direction is its pitch. The page synthesizes its own sound.

- **Strum** by dragging over the seeds or petals, with the mouse or several fingers. The buttons under the flower play its spirals or its scale for you.
- **Turn the angle** with the outer ring, the slider or ← and →. You can also type a fraction such as 7/12, pick one of six angles, or let it drift. Notes that you're holding bend with it.
- **Pick a two-step scale** from the seed counts that the page has found. That many of the innermost seeds turn gold, grow petals and take over your typing keys, with middle C on the A key. ↑ and ↓ move the keys along the scale, and Escape stops everything.
- **Copy link** shares the angle, the seed count and the scale.

A head has 1 to 400 seeds, and a turn has at most 360,000 parts. If your scale disappears as you turn the angle or remove seeds, the nearest in size that the head has enough seeds for stands in for it, and the smaller wins a tie. The typing keys go by position, and are labeled as on a US keyboard. On a phone held sideways, the whole flower stays in view while the controls scroll beside it.

Seeds of one pitch are joined by a spoke. A press on a seed sounds that seed's key, and off the seeds, a spoke sounds its own. In a head of more than 24 keys, the spokes are faint until they're played, so that the seeds and their spirals stand out.

Each row of typing keys climbs the scale from left to right. If the scale has at most ten notes, each row starts an octave above the one below, and otherwise it goes on from where that one ends. The A key can be moved a row at a time, from an octave below middle C to two above it. A key that would be four octaves or more above middle C is blank.

↑ and ↓ move the typing keys wherever the focus is, except in the fraction field and the help. A slider that you've clicked or tabbed to keeps ←, →, Home and End. Once Enter has accepted a typed angle, all the keys work as on a fresh page, where ← and → nudge it by 0.01°.

Hiding the tab stops everything, as Escape does, and coming back starts nothing. If the page only loses the focus and stays in view, it lets go of the notes that you're holding, and the drone, the drift and a scale or spiral that it's playing carry on.

## The rules

An angle is a pair of whole numbers, and so every pitch and gap is a whole number of parts of an octave. These rules are **proved** for every angle and seed count:

- **Every angle is in its lowest terms** (`angle.stet`). Reading a typed angle, and finding the fraction for a place on the dial, are only tested.
- **Seeds with the same pitch merge into exactly one key.** Every seed is on a key of its own pitch, no two keys have the same pitch, and every key has a seed. Each seed begins a new key until every part of the turn has one (`head.stet`).
- **The gaps always total one octave,** and none is empty (`head.stet`). So do the large and small steps that are counted for a scale (`scale.stet`).
- **A two-step scale has exactly two sizes of gap.** No other kind of scale can be made. The search finds every seed count that gives one, in rising order, and no other count (`scale.stet`).
- **An offered count is its scale's number of notes,** one for each of that many innermost seeds. A seed counts as gold just if it has one of their pitches (`scale.stet`, `head.stet`). Drawing the buttons, the petals and the gold is only tested.
- **The scale that you picked is kept while it's offered and has its seeds.** Otherwise the nearest that is stands in, the smaller wins a tie, and there's none only if no offered count fits the head (`scale.stet`). That the page passes in the right counts, and plays the answer, is only tested.
- **Every typing key has just the note that's described above, or is blank just when that says.** A row skips no note of the scale, and every note can be brought onto the home row. After any move that's allowed, A plays, and no key is more than two octaves below middle C (`layout.stet`). Which key of your keyboard is which, exactly how far they may move, and that the page keeps to that, are only tested.
- **A point on a seed finds a key of that seed's pitch,** whatever spokes run under it. Where seeds overlap, the one with the nearest center wins (`disc.stet`). Where and how large the seeds are drawn, which point a finger is on, and how far that is from each seed, are only tested.
- **No tone starts while the browser says that the tab is hidden** (`playing.stet`, `app.stet`).
- **A note that's played asks the synthesizer for no frequency but its own** (`playing.stet`). The formula for that frequency, the drone's pitch and bending are only tested.
- **Letting go of everything releases each tone that's listed as held, and turning off the drone releases that** (`playing.stet`). That every tone gets listed, and that Escape and leaving the page do let go, are only tested.

The proofs are about calls that return, and don't rule out a panic. Those about tones stop at the synthesizer's port, and rely on Stet's experimental model of a page. A range that the compiler can't prove, such as that the dial's fraction has at most 360,000 parts, is **checked at run time**.

These are also **only tested**:

- that the page shows those keys and scales, and plays the one that's pressed;
- finding the spirals;
- that a spoke sounds its key off the seeds, that a petal sounds its note, and that bare ground is silent;
- that a head never has more than three sizes of gap;
- that ↑ and ↓ never change the angle or the seed count;
- that notes stop when a gesture is interrupted.

Two scripts play the built site in Chromium, and **listen** to what it sends to the loudspeaker:

- `test/sound.mjs` hears that each voice, a chord, the drone and a bent note are within a cent of their pitches, and that a released tone falls silent and its oscillator ends.
- `test/leaving.mjs` hears that a hidden tab falls silent and coming back starts nothing, and that a page which only loses the focus lets go of the held notes and carries on with the rest. A frame takes the focus there, since another window can't in headless Chromium.

Nothing checks how the voices sound beyond that, such as their timbre, their loudness, or whether a tone ends without a click.

## Working on it

It's written in Stet, whose pages are experimental. This one has only been tried in Chromium. You'll need Node 22.15 or later, and Chromium for some of the tests.

    stet run --watch     # serves the page, and shows each change that you save
    stet test            # runs the tests
    stet test --scripts  # also listens to the built site, and needs no sound card
    stet prove           # proves the rules
    stet release         # writes the site to site/dist

In site/src, rules/ has the arithmetic and geometry, with no vars or views. state/ has what the player has set and is playing, views/ draws it, and sound/ is the synthesizer, behind a port that the page tests listen to. The scripts in test/ are JavaScript, since a page test can neither hear Web Audio nor take the focus from the page.

The page uses Stet's look, icons, dialog, toasts and shortcuts. The note keys don't go through shortcuts, which matches characters and hears only a press, since a note needs its key's position and its release. The page leaves out tooltips, since a press hides one and the seeds are there to be pressed. A readout under the flower names each note instead.
