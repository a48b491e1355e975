# Reviews

## 2027-01-09, at 29acd9f

Two small bugs, both from pressing Keep warm during a pour or just as it ends. No panic, lost glass or
slowdown was found.

**Tried in Chromium:** Keep warm during a pour, pressed twice, with the tab hidden, and with going back while
the GPU was lost. Letting go of the jug outside the scene, a full strip with steep lines and a last try, 150
random steps, and windows from 320 by 568 to 1920 by 1080. **In the simulation:** eight runs of random pouring,
stirring, ice, hand, Keep warm and going back. Eight glasses kept warm to 90:00, and three run for six hours of
their clock. No real GPU or phone was tried.

### Bugs

**1. Warmth can move by 0.2 or 0.3 °C after Keep warm is pressed, and stay there.**

- Input: at 60 frames a second, press Fresh glass and Ice, run to 20:10, and go on from 20:00. Set Speed to
  35, and press Pour. Press Keep warm as soon as the jug is empty and Pour is disabled.
- Right answer: Warmth read 28.4, so it stays from 28.3 to 28.5. The ticket says that she can press "at any
  time", and that it stays "to within a tenth of a degree".
- What it did: it read 28.6 from then on.
- Pressing Stop and Keep warm together, about four seconds into that pour and just before Warmth next
  changes, took it from 25.7 to 26.0 for good. At the usual Speed of 20, it went from 24.8 to 25.0. Without
  Stop, that one read 25.0 for one survey, and then 24.8 again.
- README.md admits to this for the fastest pour, but the ticket makes no exception, and the usual pour does
  it too once the milk has cooled.

**2. Keep warm puts a lump of nearly ice-cold coffee into a warm drink.**

- Input: open the page, and choose Heat. About three seconds into the first glass's pour, press Keep warm
  just before Warmth next changes. In the simulation, that's after 191 ticks.
- Right answer: nothing gets much colder than the coldest liquid that's there, which is 39.6 °C. The ticket
  says that the drink stops cooling. The coffee is at 50 °C, the room is at 18 °C, and the ice is on the counter.
- What it did: a blob in Heat's coldest blue went down the stream, and swirled for a second or two. Its
  coldest cell was at 8.8 °C. Later in the same pour it's about 5 °C, and at Speed 35 it's under 2 °C. A
  press halfway between two readings gave 21 °C. Warmth itself stayed right.
- README.md's limit, "never more than that coffee brought", allows this only because heat is counted from 0 °C.

### For the owner to decide

- **Should a smooth blend gain layers while it's kept warm?** The ticket's experiment only comes out if she
  presses by about 0:40, some six seconds of watching after the pour ends. Let the first glass run, go on
  from 1:00, where it has 0 layers and the caption says "A smooth blend", and press Keep warm. At 5:00 it reads
  5 layers, though it still looks nearly smooth. From 1:30 it reads 7, beside a last try of 8. The births come
  up to two minutes after the press, so she may conclude that cooling doesn't make the stripes. The cooling
  before the press seems to have begun them, and they meet the rule for a step. But the page doesn't say so,
  and README.md warns of new layers only in a drink that the ice has chilled.
- **Should a pour warm a drink that's kept warm?** It doesn't, as README.md says. Both bugs are at the edge of
  that rule, so the answer bears on how they're mended.
- **On a phone held sideways, should the words cover the hand?** At 844 by 390, the hint "Drag the hand…" lies
  over the palm and the thumb, and dragging from there does nothing. The fingers and the button still work.

## 2027-01-09, a second look, at 363723f

Two bugs and a blemish, none to do with Keep warm. No panic, leak or slowdown was found. The code is as it was
for the review above, whose bugs weren't tried again.

**Tried in Chromium:** taps and drags on an emulated touch screen, in nine sizes of phone and tablet. A double
click on Go on from here, holding Look back while moments arrive, a last try with steep lines, and memory over
1,000 fresh glasses and 3,000 looks back. **In the simulation:** about 140 low pours, splashes, second pours and
pours at either wall. Ice, the hand and a light spoon on black coffee over milk. 24 runs of thrashing the jug and
the spoon together, and the first glass for 27 hours of its clock. No real GPU or phone was tried.

### Bugs

**1. Black coffee on white milk reads 0 layers and "A smooth blend" for minutes, and can show a false merger.**

- Input: at 60 frames a second, press Fresh glass, set Height to 1 and Speed to 35, wait a second, and press
  Pour. Touch nothing. The merger needs Pour to be asked for after exactly 60 of the glass's ticks, which was
  61 frames after the press of Fresh glass.
- Right answer: at least 2 layers, from soon after 1:00 on, and no merger of the two. The top is 95% coffee and
  the bottom is about 1%, with an edge some 15 mm deep from wall to wall. That's a lasting step in density, as
  SPEC.md has it. The owner filed the same sight at Speed 5 as a fault (the ticket in 2ec4054).
- What it did: a birth came at 2:08, and **a merger at 3:56**. Layers then read 0, under "A smooth blend", until
  7:45. The strip shows the same black and white on both sides of the ring. Through the merger, the coffee's
  share changed by 30 points in four rows, where the first glass's sharpest counted boundary has about 20.
- That merger came in only one of 21 waits from 0 to 3 seconds. But in 18 of them, the glass read 0 layers and
  "A smooth blend" until somewhere from 4:10 to 6:21. With one frame less of waiting, the page did so until 5:50.
  At Speed 28, it lasted past 4:00 in 10 of 21.
- No claim is broken, since they all share the code's definition of a step.

**2. On a touch screen, looking back moves the slider and the strip, and puts buttons where the slider was.**

- Input: use a window of 390 by 800 with touch, as in Chromium's device mode. Let the first glass run to 10:00.
  Tap Look back three tenths of the way along, at the lower edge of its thumb, which is 9 pixels under the track.
  Tap again at the same height, a little to the right, to choose a later moment.
- Right answer: she's looking at the later moment. README.md says that the strip stays under the finger, and
  style.css that the slider and the strip don't move as the buttons appear. With a mouse, they don't.
- What it did: at the first tap, the two buttons appeared one above the other, and the slider jumped up by 60
  pixels. The second tap pressed **Go on from here**. The present went from 10:01 to 3:02, and the later moments
  were dropped, which can't be undone. With both taps on the track itself, the second pressed Back to now.
- Pressing the strip makes it jump 51 pixels under the finger. The scene lost 60 pixels of height at 412 by 780,
  768 by 1024, 1024 by 768 and 1180 by 750 too. At 844 by 390, the views and Hurry are pushed out of the window.

**3. On a small phone, the count of births is cut off.** At 360 by 640 with touch, let the first glass run to
1:00. Both counts above the strip should be whole, but the top of "0 births" is hidden under the heading.

### For the owner to decide

- **Is a thin film of coffee a layer?** Press Fresh glass, pour at Height 1 and Speed 5, and press Stop a second
  and a half after Pour. A dark line some 3 mm thick lies on white milk from wall to wall. At 10:02 it reads 0
  layers and "A smooth blend". It may be too thin to count, but it isn't a blend.
- **Should the caption know that the drink is cold?** Hold the ice to a fresh glass until 60:00, and take it
  away. The caption says "Warm milk", beside a Warmth of 10.8 °C.
- **Should a press under the drink stir it?** Choose Heat, and press the word "cooler" on its scale. A spoon
  goes into the drink and the strip gets a bar for stirring, where a press on the page's other words does nothing.
