# Reviews

## 2027-01-08, at c9f673b

One small bug. I found no wrong pitch or angle, stuck note, lost tuning or panic.

### What I tried

All of it was on the built site in headless Chromium, reading each tone's frequency from its oscillator. Nobody listened, and I tried no other browser or real phone.

- **A separate model,** on 60 random tunings of up to 400 seeds and 360,000 parts, at five window sizes. I typed 360 step sizes, half of them at a limit, and compared each with a search of every fraction. All 245 angles and 115 refusals agreed. So did the offered counts, 360 typing keys, 300 presses on seeds and a reload of each tuning. The slowest size took about 0.2 s.
- **2,000 random actions** with keys, buttons, fields, strums and the ring, while notes were held. Each run of 80 ended with no error and no note left on, and reloaded to the same tuning.
- **Odd text** in the step and angle fields: signs, exponents, spaces, huge numbers and 5,000 digits.
- **Two things that meet:** leaving an edited step for each kind of control, hiding the tab in the middle of an edit, typing a step and then the old one under a held chord, letting go of a key in the help or the list of modes, and turning the ring with a second finger.
- **The longest figures and advice,** at 1366×768 and on three phone sizes. Nothing overflowed.

### Bugs

1. **Escape doesn't clear a refused step once its field has been left** (minor).
   - **Input:** at `?angle=7/12&seeds=24&scale=7&mode=2`, type 300 as the large step. Leave the field by clicking a seed or the page's title, or by Shift+Tab. The size is refused. Now press Escape.
   - **Right answer:** the field shows 200.0 again, and the advice goes. README.md says that refused text stays "until you press Escape, edit the other step, or change the angle or the scale", and the ticket says "Escape puts the figure back".
   - **What it did:** Escape stopped the sound, but the page still read "5 large of 300¢", with the advice hiding the ruler's piano, while S played a step of 200¢. A second Escape didn't help. It only works after going back into one of the two fields.

### For the owner to decide

- **Should a held key be kept out of the angle's field, as it is from the steps'?** At 7/12, hold the 2 key, click at the end of the angle's field, and click away after two repeats. The angle becomes 7/1222, and the address follows. A held letter gives "7/gggg12". README.md only promises this guard for the steps.
- **Should a scale whose steps can't change say so before the player types?** At 7/12 with 8 notes, the fields look as usual, and 199 is refused. README.md gives this rule, for 8 to 11 notes of Piano, but the ticket has no such exception.
- **Where seeds overlap, should a press sound the one that's drawn on top?** The nearest center wins, as README.md says. At `?angle=1161/2000&seeds=201&scale=7&mode=2`, a press on the inner edge of seed 201 sounded seed 170, which is beneath it and 5.4¢ away. That's about 2% of the seeds' area there, and at Pure fifths and Mavila with 233 seeds.
- **On a touch screen, should a strum accept an edited step?** Type 220 as the large step at 7/12, and strum without pressing Enter. The field keeps the focus and shows 220, while the strum plays the old tuning. A tap on a typing key does accept it, and so does a mouse on the flower.

## 2027-01-08, at 78a7749

A second look at the same code, where the first didn't go. Two more bugs, one of them minor. The bug and the questions above are still open.

### What I tried

Again it was the built site in headless Chromium, with simulated fingers. Nobody listened, and I tried no other browser or real phone.

- **What's drawn, against a separate model,** on 40 random tunings and modes. The ruler's pins, 1,600 typing keys' labels, 186 presses on petals and 8 runs of the Scale button all agreed. So did 150 angles typed in degrees.
- **A pointer that's held while things change:** the angle turns, its seed, spoke or petal is removed, or the help opens. No note stuck, but see bug 1.
- **Keys when the focus is somewhere odd:** on a button that's been disabled or removed, and on the toast. See bug 2.
- **Sound:** a quick chord as the page's first sound kept all its notes, and 36 keys over the drone didn't clip in any voice. Minutes of spirals with Drift, and 250 notes each stopped by Escape, left no growing count of audio nodes.
- **Links and history:** damaged and doubled parameters, and going away and back during a drift. A change was lost to a reload about 0.1 s after it, and kept after about 0.3 s.
- **135 window sizes,** from 320×280 to 3440×1440. The flower stayed square, the page never scrolled sideways, and no control was covered.

### Bugs

1. **A finger or the mouse loses the note that it's bending if it moves by one pixel.**
   - **Input:** on a fresh page at 1366×768, choose Organ and hold the mouse on seed 200, which sounds 263.7 Hz. Press → ten times, which bends it to 274.0. Move the mouse one pixel to the right.
   - **Right answer:** it stays at 274.0, and no tone starts. README.md says "Notes that you're holding bend with it", and "A finger that the head has turned under keeps its note, or its silence, until it moves onto something other than what's now beneath it". Both pixels are over the same key. That second sentence is under Modes, and holds for a change of mode, but its paragraph is about turning the angle too.
   - **What it did:** it let go of the note, and struck seed 192 at 263.2. After a drift, the same move left silence.
   - **On a touch screen** (1024×768), hold seed 200 and turn the ring by an eighth with a second finger. A perfectly still finger bent one tone from 263.7 to 284.0. One that trembled by a pixel struck five more tones, all near 262, and ended on 262.2. So a real finger can hardly bend a seed's note.
2. **Escape stops nothing while the toast has the focus** (minor).
   - **Input:** at `?angle=7/12&seeds=24&scale=7&mode=2`, start Drone, "7 rising spirals" and Drift. Click Copy link, press Shift+Tab six times to reach the toast's Dismiss button, and press Escape.
   - **Right answer:** everything stops. README.md says "Escape, even in the help, or hiding the tab, stops everything", and the Escape that closes the help or the list of modes does so.
   - **What it did:** the toast closed, and the drone, the spirals and the drift carried on. A second Escape stopped them.

### For the owner to decide

- **Should a held note jump an octave when its seed passes home?** At `?angle=599/1000&seeds=24&scale=7&mode=2`, hold J and press → 37 times. It falls from 521.4 to 261.7, though its seed has barely moved. That follows from "direction is pitch", but README.md only says that it bends.
- **Should the ruler show in a high-contrast theme?** With forced colors, its steps and pins vanish and only the piano's names are left. A held typing key doesn't light either.
