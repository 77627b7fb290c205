# Reviews

Bugs 1, 3, 5, 6 and 7 below have been mended. The owner has kept 2 and 4, which README.md gives as
limits.

## 2027-01-08, of 98edc98

I played the built page in Chromium, by mouse, keys and touch. I tried odd numbers (other scripts'
digits, 5,000 leading zeros, 2^64 + 1), asking while a cap is being filled in, two tabs, the Back
button, full and refused storage, damaged saves, and 26 window sizes.

Nothing that's proved failed. A miss by one tick and a doubled count didn't pass, two browser
profiles drew the same pixels for one number, Sound off started no note, and solder held through 400
random drags, keys, resizes and reloads. Outside the browser, every offered find among each model's
first 1,500 could be restored by following the hints, and by swinging with the arrow keys.

### Bugs, worst first

**1. A tab that once couldn't save a cap later erases the caps that another tab has saved.**

- Input: with nothing saved, pin the Desert Star's shards in tab A. Fill the site's local storage
  with a junk key, and restore the cap. Dismiss "Your changes couldn't be saved on this device", and
  remove the junk. Open tab B, and restore the Daisy Deluxe, which is saved. Back in A, restore the
  Crosstown Spinner.
- Right: all three hang. README.md says "A cap leaves the fence only when another of its model
  passes". They do all hang if storage was never full.
- Seen: A never shows the Daisy Deluxe. When A hangs the Crosstown Spinner, the Daisy Deluxe leaves
  B's fence and the save, with no message in either tab and no copy kept. After a reload the tally is
  2 of 9, and its nail opens new shards.

**2. One wrong letter in the save's first word empties the fence, with no notice.**

- Input: load with this under "hubcap-fence":
  `{"trophiez":[{"find":{"model":"daisy"},"count":6,"turns":[0,0,0]},{"find":{"model":"jetstream"},"count":8,"turns":[0,0,0]}]}`.
  Then restore the Desert Star.
- Right: both caps hang and stay, and the notice shows. README.md says "Every entry in the save that
  can be read, and passes, hangs, and stays when the next cap is hung", and that a damaged save is
  copied to "hubcap-fence.unread".
- Seen: 0 of 9, and no notice. Then the save holds only the Desert Star. There's no
  "hubcap-fence.unread", though the old text is under "hubcap-fence.replaced".

**3. A restored cap can tell the player to unsolder it.** This one comes up in ordinary play.

- Input: on the Desert Star's No. 1, pin all three, switch the copies off, fit the left shard to the
  middle one, solder, and choose 5. Swing the soldered piece with the pointer a little outside the
  turntable (290 pixels from the pin at 1280 by 800), until both gauges read 100%. Let go there.
- Right: "Every copy agrees, and there isn’t a gap", as under any other restored cap. Nothing is left
  to do, and Unsolder is disabled.
- Seen: the cap is restored and hung, but the advice says "Soldered shards can’t leave the pin.
  Unsolder them first", and still did five seconds later. Pressing H clears it.

**4. At 800 by 380, the notice of a damaged save pushes the controls half out of the window.**

- Input: load at 800 by 380, with `not a save` under "hubcap-fence".
- Right: README.md says that all the controls show without scrolling at that size.
- Seen: until the notice is dismissed, the page scrolls by about 25 pixels, and the whole row of
  controls is cut through the middle. The count buttons run from 366 to 398 pixels down.

### For the owner to decide

I saw each of these. README.md allows them, or doesn't say.

- **A stale tab replaces a bench without warning.** Leave tab A on an untouched No. 1. In tab B, ask
  for 40 and make a move. One click on a shard in A, with no drag, replaces No. 40, as a reload of B
  shows. "The later move wins" allows it, but the box warns of the same loss.
- **Some windows that are larger than 800 by 380 scroll,** with controls cut off or out of sight:
  800 by 545 (by 79 pixels), 800 by 600 (24), 1024 by 560 (20), 1280 by 560 (14), and 960 by 600 with
  a touch screen (40). At 800 by 600, a shard also starts on the tag.
- **With storage full, a find that's asked for isn't kept.** A reload brings back the bench that it
  replaced, and nothing says that the find wasn't saved.
- **The message that a cap couldn't be saved covers the counts 5 to 10** at 1280 by 800, and stays
  through the next find until it's dismissed.
- **The starting count can give the answer away.** A new bench starts at 7, unless 7 is the answer,
  and then it starts at 5. So a bench that starts at 5, such as the Desert Star's No. 65536, is
  always a 7.
- **On a phone, a spare shard's tip can start off the screen,** as on the Desert Star's No. 3 at 390
  by 800. That's about one later find in seven. The shard can still be picked up.

## 2027-01-08, a second review, of 629c672

The code is the same as above, so bugs 1 to 4 stand, and I didn't try them again. I played the
released page in Chromium, by mouse, keys and emulated touch. I tried the layout in the middle of a
drag at widths from 320 to 1400, a worker script that's missing, wrong or late, a restart of the
browser's graphics, and forced colors.

These went right: keys after the focused button is disabled, keys in the instructions, opening the
instructions during a drag, a second finger or mouse button, letting go off the bench, a double tap
on the winning count, and reloading at once after it. Memory stayed level through 1,600 swings and
40 changes of nail.

Outside the browser, every offered find among each model's first 4,000 has true fits that join all
three shards with the copies off. Among the first 300, no shard can be dragged out of reach in a
corner, and "Try more repeats" is never the advice at or above the right count.

### Bugs, worst first

**5. On a touch screen about 1260 pixels wide, the swing that would restore the cap is undone.**

- Input: at 1260 by 800 with a touch screen, and nothing saved, pin the Desert Star's shards and
  choose 5. Swing the left shard 27 degrees counterclockwise, where it catches. Swing the right one
  14 degrees counterclockwise, where it catches too, and pause before lifting the finger.
- Right: both gauges read 100%, and letting go restores the cap, as it does at 1280 by 800, or at
  1260 with a mouse. README.md says "Every find can be restored", and the window wasn't resized.
- Seen: as the gauges reach 100%, the bench jumps from 518 pixels high to 464 and back. The shard
  leaves the finger and returns to where it was picked up, Agreeing falls to 42%, and the advice says
  to try another count. It happened on every try, and also at 1254 by 800, 1266 by 800, 1260 by 680
  and 1264 by 950. Finishing by choosing the count still works. The widths are 1253 to 1266 with
  DejaVu and Liberation fonts, and may differ with others.

**6. After the browser restarts its graphics, the bench is blank and the fence's caps are invisible.**

- Input: with the canvas drawn by the GPU (I used SwiftShader), hang the Daisy Deluxe and the
  Jetstream, and pin the Desert Star's shards. Restart the GPU process, as a driver's reset would, by
  DevTools' `Browser.crashGpuProcess`. The page's canvases get `contextlost`, then `contextrestored`.
- Right: the turntable, the shards and the two caps are drawn again. README.md says "A cap leaves
  the fence only when another of its model passes".
- Seen: eight seconds later there's no turntable and no shard, and the two nails show only shadows.
  Choosing 8 brings back the turntable and the ghosts, but the shards are plain gray and the caps are
  still missing. There's no message. Nothing saved is lost, and a reload mends it.

**7. The advice says "That’s it. Let go!" of a bench that's wrong, when nothing is held.**

- Input: with nothing saved, pin the Desert Star's three shards, leave the count at 7, and reload.
- Right: "Smears are where copies clash", or no verdict yet. The copies are only 37% in agreement.
- Seen: "That’s it. Let go!", with Covered at 0%, on every reload. It lasts about a quarter of a
  second on a fast machine, and for as long as assets/worker-jobs-*.js takes to arrive on a slow
  connection. It also flashes, with both gauges at 100%, on going from a hung cap to such a bench.

### For the owner to decide

I saw each of these. README.md allows them, or doesn't say.

- **Until the worker's script arrives, saved work looks lost.** With that one file held up for 12
  seconds, the turntable had no shards, and a fence with a saved cap showed bare nails and "0 of 9".
  Nothing says that it's loading. If the file is missing altogether, the page works.
- **Two shards can fill both gauges, and the advice then doesn't say what's missing.** On the Daisy
  Deluxe's No. 1 at 6, with the left and middle shards fitted and the third off the turntable, both
  read 100%. The advice is "2 of 3 on the pin, and they fit. You can solder now." README.md requires
  all three on the pin, but SPEC.md asks only for agreement and no gap.
- **The letter keys depend on the keyboard's layout.** With a Russian one, M and F do nothing. A
  player who has only keys needs S to reach the other two shards.
