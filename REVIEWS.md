# Reviews

## 2027-01-09, at 29acd9f

Two small bugs, both from pressing Keep warm during a pour or just as it ends. No panic, lost glass or
slowdown was found.

**Tried in Chromium:** Keep warm during a pour, pressed twice, with the tab hidden, and with going back while
the GPU was lost. Letting go of the jug outside the scene, a full strip with steep lines and a last try, 150
random steps, and windows from 320 by 568 to 1920 by 1080. **In the simulation:** eight runs of random pouring,
stirring, ice, hand, Keep warm and going back. Eight glasses kept warm to 90:00, and three run for six hours of
their clock. No real GPU or phone was tried.

### Bugs

**1. Warmth can move by 0.2 or 0.3 °C after Keep warm is pressed, and stay there.**

- Input: at 60 frames a second, press Fresh glass and Ice, run to 20:10, and go on from 20:00. Set Speed to
  35, and press Pour. Press Keep warm as soon as the jug is empty and Pour is disabled.
- Right answer: Warmth read 28.4, so it stays from 28.3 to 28.5. The ticket says that she can press "at any
  time", and that it stays "to within a tenth of a degree".
- What it did: it read 28.6 from then on.
- Pressing Stop and Keep warm together, about four seconds into that pour and just before Warmth next
  changes, took it from 25.7 to 26.0 for good. At the usual Speed of 20, it went from 24.8 to 25.0. Without
  Stop, that one read 25.0 for one survey, and then 24.8 again.
- README.md admits to this for the fastest pour, but the ticket makes no exception, and the usual pour does
  it too once the milk has cooled.

**2. Keep warm puts a lump of nearly ice-cold coffee into a warm drink.**

- Input: open the page, and choose Heat. About three seconds into the first glass's pour, press Keep warm
  just before Warmth next changes. In the simulation, that's after 191 ticks.
- Right answer: nothing gets much colder than the coldest liquid that's there, which is 39.6 °C. The ticket
  says that the drink stops cooling. The coffee is at 50 °C, the room is at 18 °C, and the ice is on the counter.
- What it did: a blob in Heat's coldest blue went down the stream, and swirled for a second or two. Its
  coldest cell was at 8.8 °C. Later in the same pour it's about 5 °C, and at Speed 35 it's under 2 °C. A
  press halfway between two readings gave 21 °C. Warmth itself stayed right.
- README.md's limit, "never more than that coffee brought", allows this only because heat is counted from 0 °C.

### For the owner to decide

- **Should a smooth blend gain layers while it's kept warm?** The ticket's experiment only comes out if she
  presses by about 0:40, some six seconds of watching after the pour ends. Let the first glass run, go on
  from 1:00, where it has 0 layers and the caption says "A smooth blend", and press Keep warm. At 5:00 it reads
  5 layers, though it still looks nearly smooth. From 1:30 it reads 7, beside a last try of 8. The births come
  up to two minutes after the press, so she may conclude that cooling doesn't make the stripes. The cooling
  before the press seems to have begun them, and they meet the rule for a step. But the page doesn't say so,
  and README.md warns of new layers only in a drink that the ice has chilled.
- **Should a pour warm a drink that's kept warm?** It doesn't, as README.md says. Both bugs are at the edge of
  that rule, so the answer bears on how they're mended.
- **On a phone held sideways, should the words cover the hand?** At 844 by 390, the hint "Drag the hand…" lies
  over the palm and the thumb, and dragging from there does nothing. The fingers and the button still work.
