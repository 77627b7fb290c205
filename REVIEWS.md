# Reviews

## 2027-01-08, of 98edc98

I played the built page in Chromium, by mouse, keys and touch. I tried odd numbers (other scripts'
digits, 5,000 leading zeros, 2^64 + 1), asking while a cap is being filled in, two tabs, the Back
button, full and refused storage, damaged saves, and 26 window sizes.

Nothing that's proved failed. A miss by one tick and a doubled count didn't pass, two browser
profiles drew the same pixels for one number, Sound off started no note, and solder held through 400
random drags, keys, resizes and reloads. Outside the browser, every offered find among each model's
first 1,500 could be restored by following the hints, and by swinging with the arrow keys.

### Bugs, worst first

**1. A tab that once couldn't save a cap later erases the caps that another tab has saved.**

- Input: with nothing saved, pin the Desert Star's shards in tab A. Fill the site's local storage
  with a junk key, and restore the cap. Dismiss "Your changes couldn't be saved on this device", and
  remove the junk. Open tab B, and restore the Daisy Deluxe, which is saved. Back in A, restore the
  Crosstown Spinner.
- Right: all three hang. README.md says "A cap leaves the fence only when another of its model
  passes". They do all hang if storage was never full.
- Seen: A never shows the Daisy Deluxe. When A hangs the Crosstown Spinner, the Daisy Deluxe leaves
  B's fence and the save, with no message in either tab and no copy kept. After a reload the tally is
  2 of 9, and its nail opens new shards.

**2. One wrong letter in the save's first word empties the fence, with no notice.**

- Input: load with this under "hubcap-fence":
  `{"trophiez":[{"find":{"model":"daisy"},"count":6,"turns":[0,0,0]},{"find":{"model":"jetstream"},"count":8,"turns":[0,0,0]}]}`.
  Then restore the Desert Star.
- Right: both caps hang and stay, and the notice shows. README.md says "Every entry in the save that
  can be read, and passes, hangs, and stays when the next cap is hung", and that a damaged save is
  copied to "hubcap-fence.unread".
- Seen: 0 of 9, and no notice. Then the save holds only the Desert Star. There's no
  "hubcap-fence.unread", though the old text is under "hubcap-fence.replaced".

**3. A restored cap can tell the player to unsolder it.** This one comes up in ordinary play.

- Input: on the Desert Star's No. 1, pin all three, switch the copies off, fit the left shard to the
  middle one, solder, and choose 5. Swing the soldered piece with the pointer a little outside the
  turntable (290 pixels from the pin at 1280 by 800), until both gauges read 100%. Let go there.
- Right: "Every copy agrees, and there isn’t a gap", as under any other restored cap. Nothing is left
  to do, and Unsolder is disabled.
- Seen: the cap is restored and hung, but the advice says "Soldered shards can’t leave the pin.
  Unsolder them first", and still did five seconds later. Pressing H clears it.

**4. At 800 by 380, the notice of a damaged save pushes the controls half out of the window.**

- Input: load at 800 by 380, with `not a save` under "hubcap-fence".
- Right: README.md says that all the controls show without scrolling at that size.
- Seen: until the notice is dismissed, the page scrolls by about 25 pixels, and the whole row of
  controls is cut through the middle. The count buttons run from 366 to 398 pixels down.

### For the owner to decide

I saw each of these. README.md allows them, or doesn't say.

- **A stale tab replaces a bench without warning.** Leave tab A on an untouched No. 1. In tab B, ask
  for 40 and make a move. One click on a shard in A, with no drag, replaces No. 40, as a reload of B
  shows. "The later move wins" allows it, but the box warns of the same loss.
- **Some windows that are larger than 800 by 380 scroll,** with controls cut off or out of sight:
  800 by 545 (by 79 pixels), 800 by 600 (24), 1024 by 560 (20), 1280 by 560 (14), and 960 by 600 with
  a touch screen (40). At 800 by 600, a shard also starts on the tag.
- **With storage full, a find that's asked for isn't kept.** A reload brings back the bench that it
  replaced, and nothing says that the find wasn't saved.
- **The message that a cap couldn't be saved covers the counts 5 to 10** at 1280 by 800, and stays
  through the next find until it's dismissed.
- **The starting count can give the answer away.** A new bench starts at 7, unless 7 is the answer,
  and then it starts at 5. So a bench that starts at 5, such as the Desert Star's No. 65536, is
  always a 7.
- **On a phone, a spare shard's tip can start off the screen,** as on the Desert Star's No. 3 at 390
  by 800. That's about one later find in seven. The shard can still be picked up.
