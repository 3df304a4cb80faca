# Reviews

The bugs below have since been fixed, and README.md has the owner's answers. The chase and the
words of Undo's refusal and of a tie stay as they were.

## 2027-01-09, of fdc98c8

**Tried in Chromium,** with a software GPU and a simulated touch screen: pinches and drags, following
a wasp, turning the phone, windows from 568 by 320 to 960 by 600, keys with a dialog open, refusals
in a row, the results over the field guide, dark mode, losing the GPU twice, and rosettes in two tabs.

**Tried on the world alone:** 80 summers untouched, 240 with random taps, sweeps, undos and backing,
860 first summers with one tap each, and each of Undo's three refusals. Nothing panicked, no basket
went below zero, no cuckoo was shut in a pot, and every summer got its results.

### Bugs, worst first

Each begins on a newly opened page, paused at once. Places are pixels from the window's top left.

1. **A pinch with one finger on a nameplate doesn't zoom, and can sweep or put out a supply.**
   - Input: at 390 by 800 with a touch screen, choose the broom. Hold one finger still on the
     leftmost sprig, at (30, 525). Put a second on Cleo's nameplate, slide it 40 right and 50 up,
     and lift both.
   - Right: it zooms and changes no supply. The field guide says "pinch to zoom", and a pinch with
     both fingers on the wall does just that.
   - Seen: no zoom, and the garden's sprig is swept away. With Caterpillars chosen, the still finger
     at (300, 200) and the other on Ada's nameplate, a flagged sprig is put out. Either counts as the
     last tap, for Undo. If both fingers move, the wall slides and doesn't zoom. A drag that begins
     on a nameplate does nothing.

2. **On a small phone held sideways, "Follow her" hides her behind her own card.**
   - Input: at 667 by 375 with a touch screen, tap Cleo's nameplate and then "Follow her", and wait
     3 seconds.
   - Right: she can be seen, since watching her is what the button is for. README.md lets a card
     cover the wall, but also offers to "follow one wasp".
   - Seen: the view zooms in and puts her in the middle of the window, which is under the card (173
     to 307 pixels down). Closing the card ends the following, so she can't be both followed and
     seen. It's the same at 740 by 360, and at 640 by 320 while playing. At 844 by 390 and 390 by
     800, the card is clear of the middle.

3. **A mother turns back from a trip for a lid, and her jar dries out.**
   - Input: at 960 by 600, paused at tick 8583 (the progress bar's value), put out a sprig at
     (552, 396), and play on to hatching day.
   - Right, by README.md: "A mother finishes any trip that she has begun". Bea sets off for a lid
     with three caterpillars, 1.3 seconds before the fifth dusk, so her fourth jar should be sealed.
   - Seen: her nameplate goes from "sealing early" to "chasing a cuckoo" to "asleep". The jar's card
     says "It dried out for want of a lid", with 3 caterpillars and no intruder. That happened in 3
     of the 860 summers with one tap. Untouched, 989 of 27,444 trips were broken off for a chase.
   - README.md also promises a charge at a cuckoo by her door, so the owner may want the chase, and
     the rule about trips reworded.

### For the owner to decide

- **Undo says "That can't be undone now." when it never can be.** A sprig put out at (480, 348), at
  960 by 600, is used up in 15 seconds. Undo then stays enabled, and is refused for the rest of the
  summer. README.md gives this rule, but the words invite another try.
- **Below the sizes that README.md names, a card covers controls.** At 568 by 320 the toolbar takes
  two rows, and Edie's card covers most of the tools, Undo and Pause.
- **The toolbar can hide part of a supply.** At 640 by 320, a sprig put out at (330, 257) has its
  lower leaves under the toolbar. The tests only keep the middle of your own supplies clear.

### What's called proved

These four slips were planted together in a copy, and `stet prove` still proved all 217 claims:
curled cuckoos can be seen and none counts as moving; a mother in flight never defends her jar;
hatching is over after the first pot; and closing time is ignored below five caterpillars. The
committed code has none of them. README.md now says that those parts aren't proved.

## 2027-01-09, a second review, of cd086a0

The code is the same as above, so those bugs still stand. This review looked elsewhere.

**Tried in Chromium,** with a software GPU: taps while the wasps are moving, the keyboard's cross,
held keys, the wheel, a drag let go over the toolbar, tablets, square and very wide windows, a pixel
ratio of 3, 5 to 144 frames a second, a hidden tab, sorting the results, the next summer's results
over the last one's, a six-way tie at ten sizes, and 200 random steps.

**Tried on the world alone:** summers with no mud and with no caterpillars, 120 with food held back
until the last seconds and the mud in a far corner, about 400 with supplies by every ledge, and 149
untouched. Nothing panicked, no lid went on a hatched pot or shut a cuckoo in, and README.md's "12
jars of 3,996" is right. The longest that a mother went awake without adding to her jar was 37
seconds, which she spent guarding it and chasing cuckoos.

### Bugs, worst first

Each begins on a newly opened page at 960 by 600, paused at tick 8583 (the progress bar's value),
with Ada backed so that the basket shows. Places are pixels from the window's top left.

1. **A tap on a flying wasp can put out or sweep a supply, and open no card.**
   - Input: rest the mouse on Edie's middle, at (359, 361). Press P to play, and at once hold the
     button down for 170 ms, without moving.
   - Right: her card opens. README.md says "A tap on a wasp, a pot or a nameplate opens its card,
     and puts out or sweeps nothing", and the hint says "Tap a mother to back her."
   - Seen: no card. A sprig is put out, and the basket goes from 32 caterpillars to 24. A press of
     150 ms opens the card, but in Hurry one of 50 ms already fails.
   - With the broom, at tick 8600, a 200 ms press on Fern at (855, 464) sweeps away the garden's
     sprig under her. The same tap while paused opens her card. Undo can take the stray tap back,
     but no longer the one before it.
   - On the world alone, of 1,861 presses on a mother's middle by day at Play, none would miss at
     100 ms, 598 at 167 ms and 723 at 200 ms.

2. **Enter, with the cross on a nameplate, puts out a supply and opens no card.**
   - Input: press Down twice and Right ten times, which puts the cross on Dot's nameplate at
     (600, 324). Press Enter.
   - Right: Dot's card opens, as it does for a click on that nameplate. README.md says that "Enter
     taps there", and that a tap on a nameplate "puts out or sweeps nothing".
   - Seen: no card. A sprig is put out, and the basket goes from 32 caterpillars to 24.

3. **The wheel doesn't zoom while the pointer is on a nameplate.**
   - Input: turn the wheel up with the mouse on Dot's nameplate.
   - Right: it zooms, as it does on the wall. The field guide says "scroll or pinch to zoom".
   - Seen: nothing happens. It's the mouse's counterpart of the first review's pinch.

### For the owner to decide

- **Holding Enter taps again at each of the key's repeats.** Three repeats took the basket from 24
  caterpillars to none, in one heap. Undo only takes back the last of them.
- **A tap to the side of the garden puts the supply somewhere else.** At 844 by 390 the wall fills
  the window, with no edge to be seen. A tap at (30, 200) puts a sprig at (150, 200), and the broom
  at (30, 200) then sweeps nothing. README.md doesn't say that a supply can land away from the tap.
- **A big tie makes an awkward headline:** "Gwen and Hazel and Ivy and June and Kit and Lola judged
  best, with 6 daughters each." At 1000 by 700 it covers the end of the progress bar, and at 320 by
  640 it takes four lines. The results' rows still fit. With a sprig and a lump put by each ledge
  every day, 84 of 360 summers had four winners or more.
- **A supply above a top ledge can have its flag hidden.** At 640 by 320, the masthead or a headline
  of two lines covers the upper half of it. README.md only warns of "its edge".
