# Reviews

## 2027-01-08, at c9f673b

One small bug. I found no wrong pitch or angle, stuck note, lost tuning or panic.

### What I tried

All of it was on the built site in headless Chromium, reading each tone's frequency from its oscillator. Nobody listened, and I tried no other browser or real phone.

- **A separate model,** on 60 random tunings of up to 400 seeds and 360,000 parts, at five window sizes. I typed 360 step sizes, half of them at a limit, and compared each with a search of every fraction. All 245 angles and 115 refusals agreed. So did the offered counts, 360 typing keys, 300 presses on seeds and a reload of each tuning. The slowest size took about 0.2 s.
- **2,000 random actions** with keys, buttons, fields, strums and the ring, while notes were held. Each run of 80 ended with no error and no note left on, and reloaded to the same tuning.
- **Odd text** in the step and angle fields: signs, exponents, spaces, huge numbers and 5,000 digits.
- **Two things that meet:** leaving an edited step for each kind of control, hiding the tab in the middle of an edit, typing a step and then the old one under a held chord, letting go of a key in the help or the list of modes, and turning the ring with a second finger.
- **The longest figures and advice,** at 1366×768 and on three phone sizes. Nothing overflowed.

### Bugs

1. **Escape doesn't clear a refused step once its field has been left** (minor).
   - **Input:** at `?angle=7/12&seeds=24&scale=7&mode=2`, type 300 as the large step. Leave the field by clicking a seed or the page's title, or by Shift+Tab. The size is refused. Now press Escape.
   - **Right answer:** the field shows 200.0 again, and the advice goes. README.md says that refused text stays "until you press Escape, edit the other step, or change the angle or the scale", and the ticket says "Escape puts the figure back".
   - **What it did:** Escape stopped the sound, but the page still read "5 large of 300¢", with the advice hiding the ruler's piano, while S played a step of 200¢. A second Escape didn't help. It only works after going back into one of the two fields.

### For the owner to decide

- **Should a held key be kept out of the angle's field, as it is from the steps'?** At 7/12, hold the 2 key, click at the end of the angle's field, and click away after two repeats. The angle becomes 7/1222, and the address follows. A held letter gives "7/gggg12". README.md only promises this guard for the steps.
- **Should a scale whose steps can't change say so before the player types?** At 7/12 with 8 notes, the fields look as usual, and 199 is refused. README.md gives this rule, for 8 to 11 notes of Piano, but the ticket has no such exception.
- **Where seeds overlap, should a press sound the one that's drawn on top?** The nearest center wins, as README.md says. At `?angle=1161/2000&seeds=201&scale=7&mode=2`, a press on the inner edge of seed 201 sounded seed 170, which is beneath it and 5.4¢ away. That's about 2% of the seeds' area there, and at Pure fifths and Mavila with 233 seeds.
- **On a touch screen, should a strum accept an edited step?** Type 220 as the large step at 7/12, and strum without pressing Enter. The field keeps the focus and shows 220, while the strum plays the old tuning. A tap on a typing key does accept it, and so does a mouse on the flower.
