# Reviews

Nothing below is still open. The ticket "Keep Pour's aim under a drag, and mend four more faults" mended the three bugs, the drag and the double click, and README.md gives the other five questions under "Limits".

## 2027-01-09, after "Let me choose who drinks next"

**Tried on the page, in Chromium:** choosing by key, name and picture, the number pad, keys while About is open or Height has the focus, double presses, a drag that ends off the stage, and 45 sizes of window with and without touch. In about 1,000 random presses and drags, the ledger always came to 8,000, each cup went to the guest who was shown as waiting, and nothing panicked.

**Tried on the rules alone:** about 1,800 pours from a green guide, with heads, part-full jars and the cup, none of which missed by more than 40 units. Also 1,500 random runs of the buttons and the arrow keys, after each of which Pour ran to its end, and following the hints in 15 orders of guests, which pleased all five.

### Bugs, worst first

**1. The hint says that the king wants more froth when there's far more than he wants.**
- *Input:* Let Show me run to its end, call the guests, and press 5. This is how case 2 of the ticket begins.
- *Right:* The hint says to fill the cup. The ticket has the hints go by the chosen guest's wish, which is 5.0 cm, and a cup that's filled now has about 9 cm. The panel says "Fit for a king", and the last hint said "That's a head to serve to a king".
- *Seen:* "This guest wants more froth. Press Pour, with Height at 120 cm."
- *It goes on:* Press F, and stop when the cup shows about 950. The bar then said that the king wants a head of 5.0 cm, and that "The cup has 1,105 units, head 8.9 cm". The cup only lacks 95 units, but the hint still said that he wants more froth. From a fresh page with the king first, it asks for five pours from 120 cm, where two please him.

README.md called this hint a rule of thumb, but here the page's own figures contradict it.

**2. In a small landscape window, the bar cuts off the head that the guest wants.**
- *Input:* In a window of 600 × 500, call the guests and press 2.
- *Right:* "The weaver wants 1,200 units, head 2.0 cm". The ticket says that the bar shows what they want.
- *Seen:* The line ends at "head", at the window's edge, and the page scrolls sideways. At 500 pixels tall it's cut off from 561 to about 625 wide, or to about 665 with a touch screen. The cup's line is cut off too at the narrow end.

### For the owner to decide

- **A double click on Serve serves two guests,** if the cup is still filling. The farmer got 1,211 units, and 0.12 seconds later the weaver got 47 and said "Too little", which can't be undone. A double tap does the same. A held S or Enter serves only once. Should a second press so soon count?
- **A very thick head can slump off a full cup, and leave it short.** Choose the king, let Pour run seven times from 120 cm, fill a cup to 1,200 and wait a second. The hint says that it's just what he wants, at 1,220 units. A second later the cup has 1,172, and he says "Too little". Nothing warns of this, and the hint then asks for more froth.
- **"That should be froth enough" counts the froth on both jars, but only one fills the cup.** Call the guests, let Pour run once from 120 cm, press Pour again, and press Put down after five seconds. The hint says to fill the cup. That cup has 0.6 cm, and the farmer says "Too flat".
- **Following the hints needs a quick stop.** With two seconds to read each hint, and half a second to stop each fill, only four guests are pleased in the usual order. This was seen on the rules alone.
- **A phone on its side (844 × 390) shows no hints until the guests are called,** so there only the red guide warns of a miss.

## 2027-01-09, a second look, at the pouring

This one left choosing a guest alone. The program hasn't changed, so all that's above still stands.

**Tried on the page, in Chromium:** a jar that's left tipped, dragging during Pour, Show me twice running, a cup that's left to overflow, the best feast in two tabs and after a reload, resizing in the middle of a pour, the keys after a click on plain text, a double click on Call the guests, and About and the panel on small screens.

**Tried on the rules alone:** Stop, Put down, Fill the cup and a jump of Height at every half second of a pour, with and without a head, and 800 random runs of those buttons, none of which spilled 1% of the batch. In 300 runs of wild dragging and tipping, checked against separate formulas, no liquid left from below a lip, landings made the right froth, and no drop stuck in the air.

### Bug

**A jar that's left tipped lists each late drip as a new pour, until the real one is pushed off the list.**
- *Input:* On a fresh page, press ← once, ↑ six times and → seven times, and let the jar settle. Press T 26 times, about ten a second, and then touch nothing for 65 seconds.
- *Right:* "Latest pours" has one line, "1 from 60 cm +38 froth clean". The jar was tipped once and never moved again, and README.md says that no pour is listed twice.
- *Seen:* That line is alone for 20 seconds. Pours 2, 3 and 4 have appeared by 40 seconds, each "from 60 cm +0 froth clean", and each a drip of one unit. By 65 seconds the list is 5, 4, 3 and 2, and the pour that moved 900 units is gone.

On the rules alone, all 18 tries gave three to five such pours within four minutes, at six tilts, with and without a head. The ledger stays right.

### For the owner to decide

README.md names both of these gaps.
- **Doing what Pour's hint says, by dragging, can spill most of the batch.** Press ←, and then Pour. The hint says "Raise the jar as it pours". After three seconds, drag the jar straight up to the top, and keep hold of it. Pour stops aiming, and 6,266 units go on the floor, while the hint says "Watch the head rise". Only the red guide warns of it, and the stream nearly hides that. From 40 cm it spilled 1,853, and from 60 cm only 16. Raising it by Height is safe. Should Pour keep its aim under a drag, or the hint warn of the miss?
- **The hints go in a circle over a flat cup.** Call the guests, and fill a cup at once. The hint says "Add froth, or Serve it as it is", and not how. Let Pour run, and it says the same. Press Fill the cup, and before anything has landed it says "That's enough. Press Fill the cup again to stop, and then Serve", with the head at 0.0 cm. Stop, and it says "Add froth" again. Should "That's enough" wait for the head?
