# Sunflower Scale Keyboard

A seed head that you can play, for anyone who's curious about the notes between a piano's keys. One turn is one octave, and each seed lies a fixed angle past the last, so its direction is its pitch. The page synthesizes its own sound.

- **Strum** by dragging over the seeds or petals, with the mouse or several fingers. The buttons under the flower play its spirals or its scale for you.
- **Turn the angle** with the outer ring, the slider or ← and →. You can also type a fraction such as 7/12, pick one of six angles, or let it drift. Notes that you're holding bend with it.
- **Pick a two-step scale** from the seed counts that the page has found. That many of the innermost seeds turn gold, grow petals and take over your typing keys, with middle C on the A key. ↑ and ↓ move the keys along the scale, and Escape stops everything.
- **Copy link** shares the angle, the seed count and the scale.

A head has 1 to 400 seeds, and a turn has at most 360,000 parts. If your scale disappears as you turn the angle or remove seeds, the nearest in size that the head has enough seeds for stands in for it, and the smaller wins a tie. The typing keys go by position, and are labeled as on a US keyboard. On a phone held sideways, the whole flower stays in view while the controls scroll beside it.

Seeds of one pitch are joined by a spoke. A press on a seed sounds that seed's key, and off the seeds, a spoke sounds its own. In a head of more than 24 keys, the spokes are faint until they're played, so that the seeds and their spirals stand out.

↑ and ↓ move the typing keys wherever the focus is, except in the fraction field and the help. A slider that you've clicked or tabbed to keeps ←, →, Home and End. Once Enter has accepted a typed angle, all the keys work as on a fresh page, where ← and → nudge it by 0.01°.

Hiding the tab stops everything, as Escape does, and coming back starts nothing. If the page only loses the focus and stays in view, it lets go of the notes that you're holding, and the drone, the drift and a scale or spiral that it's playing carry on.

## The rules

An angle is a pair of whole numbers, and so every pitch and gap is a whole number of parts of an octave. These rules are **proved** for every angle and seed count:

- **Seeds with the same pitch merge into exactly one key.** Every seed is on a key of its own pitch, no two keys have the same pitch, and every key has a seed (`head.stet`).
- **The gaps always total one octave,** and none is empty (`head.stet`). So do the large and small steps that are counted for a scale (`scale.stet`).
- **A two-step scale has exactly two sizes of gap.** No other kind of scale can be made. The search finds every seed count that gives one, and no other count (`scale.stet`).
- **The typing keys are given only notes of the scale,** and every note of it can be brought onto the home row (`layout.stet`).
- **A point on a seed finds a key of that seed's pitch,** whatever spokes run under it. Where seeds overlap, the one with the nearest center wins (`disc.stet`).
- **No tone starts while the browser says that the tab is hidden** (`playing.stet`, `app.stet`).

The proofs are about calls that return, and don't rule out a panic. The rest is **only tested**:

- that the page shows those keys and scales, and asks for the right frequency when one is played;
- reading a typed angle, putting it in its lowest terms, and finding the spirals;
- where and how large the seeds are drawn, which point a finger is on, and how far that is from each seed;
- that a spoke sounds its key off the seeds, that a petal sounds its note, and that bare ground is silent;
- that a head never has more than three sizes of gap, and that a scale has a note for each of its seeds;
- that ↑ and ↓ never change the angle or the seed count;
- that notes stop when a gesture is interrupted;
- that hiding the tab releases every tone, and coming back starts none.

No test listens to the sound itself. They only check that the synthesizer runs in Chromium without an error. Nor can a test take the focus from a page that stays in view.

## Working on it

It's written in Stet, whose pages are experimental. This one has only been tried in Chromium. You'll need Node 22.15 or later, and Chromium for some of the tests.

    stet run --watch    # serves the page, and shows each change that you save
    stet test           # runs the tests
    stet prove          # proves the rules
    stet release        # writes the site to site/dist

In site/src, rules/ has the arithmetic and geometry, with no vars or views. state/ has what the player has set and is playing, views/ draws it, and sound/ is the synthesizer, behind a port that the tests listen to.

The page uses Stet's look, icons, dialog, toasts and shortcuts. The note keys don't go through shortcuts, which matches characters and hears only a press, since a note needs its key's position and its release. The page leaves out tooltips, since a press hides one and the seeds are there to be pressed. A readout under the flower names each note instead.
