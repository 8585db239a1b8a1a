# Chocolate from a Height

Maya cooks raised a prized foam on chocolate by pouring it from one jar into another. This page lets you try it. You lift a jar, tip it over the one on the floor, and pour back and forth from ever higher until the froth stands above the rim. Then you call five guests, and serve each a cup before it drains.

It's written in Stet and draws on a 2D canvas. Stet's pages are experimental, and this one has only been tried in Chromium.

## Starting it

You need Node 22.15 or later. Run this from the project's top, and open http://127.0.0.1:8080.

    stet run --watch

To please your first guest:

1. Slide **Height** to 120 cm and press **Pour**. The red jar rises and empties into the blue one. Wait about ten seconds, until the button says Pour again.
2. Press **Call the guests**. A cup appears, and the bar says "The farmer wants 1,200 units, head 1.0 cm".
3. Press **Fill the cup**, and press it again once the cup has 1,200 units.
4. Press **Serve**. The list of guests shows that the farmer is "Pleased".

To check it, run `stet prove` and `stet test`, whose page tests need Chromium. `stet release` writes the site to site/dist.

## What's proved and what's only tested

The proofs are about the rules behind the page, and don't show that it can't panic. This part says how sure each rule is, and [The rules](#the-rules) gives the rules and their figures. Anything that isn't called proved here is only tested. That includes the slosh, the stream's fall, the aim, the cook and the layout, that each control calls on the right rule, and that the page shows the right figure, guest and hint.

**The count.** It's proved that no unit is ever made or lost, that the ledger's seven figures are the true amounts, and that the spills grow by just what lands outside the jars and the cup.

**Pouring.** Both rules about the lip are proved, for the jars and the cup, whatever lands in them meanwhile. Working out the two levels is only tested, against counting the squares under them. So is how fast a jar pours or the cup overflows, and that froth does slide off when it should.

**Froth.** It's proved that in each tick a jar or the cup ends with exactly the liquid and the froth that the four rules of froth give, that froth is made in no other way, and that landing more or faster never makes less. Which jar a drop lands in, its speed there and whether it splashes are only tested. So is that chocolate only gets out of a jar by its mouth.

**Dragging.** While Pour or Fill the cup runs, it's proved that:
- pressing on its jar changes nothing but the pointer's hold;
- moving the pointer doesn't end it, tip the jar or move it sideways, and while the cup fills it doesn't change the height either;
- letting go at 30 cm or more leaves it running;
- until the jar is empty, a tick steers it just as it would with no drag.

The height that a drag sets is only tested, and so is that the other controls take over.

**The list of pours.** It's proved that no drop changes from one pour to another in the air, that no pour is listed twice, and that a pour is only credited with the spills and the froth of its own drops. When a pour begins, and which one a drop is given at the lip, are only tested. So is that each landing is counted just once, and that new froth is put down to the drop that made it.

**Serving.** It's proved that the waiting guest, and nobody else, gets exactly what's in the cup and makes the right remark, and that neither changes afterward. It's also proved that Serve does nothing just when its rules say so, that no two cups are under a second apart, and that "Served" is their sum. That the page gives Serve the right time is only tested.

**The feast.** It's proved that the turn and a choice follow their rules, that the feast ends just when it should, and that when a result is compared with the best so far, the better one is kept. Which guest a key, a name or a picture chooses is only tested. So are the result's count and time, "Went without", that pouring carries on through a choice or a Serve, that filling stops at the end, and that every finished feast is compared and the best saved.

**The hints.** The six things that a hint never does are proved, and so is that the hint warns of a miss just when the guide shows one. The guess at the froth is only tested, and so is that following the hints pleases all five.

**The guide** is only tested, by pouring from each end of the green at many heights and paces.

**What you see** is only tested. Page tests read back the pixels of the chocolate and its slosh, the stream and its beads, the bubbles, the head and its movements, a puddle, the close-up, the guide, the jars, the cup and the guests. Several learn where to look from a twin of the page, which runs the same rules beside it. They show that the picture follows the rules, and not that the rules are right. The patterns, the room and the ripples on bare chocolate were only checked by eye. The sound's notes are tested, but nobody has listened to it.

## The rules

### The chocolate

Chocolate is counted in whole units. The two jars, their froth, the cup, and what's in the air, spilled and served always add up to 8,000.

Time moves in *ticks*, 120 to the second. In each tick a jar pours, takes in whatever lands in it, and drains. Gravity is about half of the real figure, so that the stream can be watched. The motion is made to feel right, and isn't a measured model of chocolate.

There are two rules about the lip:
- No liquid leaves a jar unless the liquid's level is above the lower lip, and no froth unless the top of the froth is.
- Some liquid does leave in every tick, if there is any and its level is a quarter of a centimeter or more above the lip.

Chocolate in a jar only gets out by its mouth, even if it has fallen back into the jar that poured it.

### Froth

There are four rules of froth:
- Liquid that lands makes `units × (speed − 140) / 1,800` of froth, with the speed in whole cm/s, and never more froth than what landed.
- It makes none at 140 cm/s or less, or in a jar that has under 200 units of liquid as it lands. With that much, anywhere in the jar counts as landing in liquid.
- In each tick a 6,000th of the froth drains back into the liquid, so half is gone in 35 seconds. A head of under 100 units drains as fast as one of 100.
- Any fraction of a unit is carried over to the next time.

Froth takes four times the room of its liquid. It can stand 4 cm above an upright rim, and any more slumps off. A head reaches the lip before the liquid under it does, so it can slide out first.

"The head" in the panel is the froth on both jars, as thick as it would be in one. Its meter runs to 18 cm.

### Pouring by hand

**Drag a jar** into the air, and it stays there. Only one jar is held at a time, and the other goes back to its place. The jars may pass in front of each other, and a carried jar passes in front of the cup.

**Pull its jade bead,** or turn the wheel, to tip it. A scroll that's more sideways than up or down does nothing. The wheel and T tip a jar that's upright, or within 6° of it, toward the other one.

**The arrow keys** move a jar, T and R tip it and bring it back, and Escape puts it down. With no jar in hand, ↑ takes the fuller one, and ← or → takes the one on that side.

### The dotted guide

The guide shows the spread from a gentle stream to a heavy one, and is green when all of that goes into the other jar. From 40 to 120 cm the green spans 5 cm.

**A green guide is a promise.** Tip a jar that has come to rest where the guide is green, no faster than a held T, and its stream goes in, apart from splashes and a stray bead.

Once liquid is pouring by hand, the guide goes by the real flow. While that's missing, the guide is red and shows where it will land, and the hint says so. A stream that's going in has no guide, since a green one would promise that it's safe to tip faster. The spread comes back once the jar has stopped dripping.

The guide is also green where its whole spread goes into the cup, with the same promise until the cup is full, though it stays green after that. That green is 3 cm wide at 30 cm, and gone by 55. The red jar finds it from the left and the blue one from the right, since on the far side a jar rests on the other at 44 cm.

Above about 85 cm, the draft spreads the streams too widely for both the promise and the 5 cm, which sets two limits:
- For liquid the 5 cm is kept, and the promise holds from a held T down to about three presses a second. From the back of the green at 120 cm, one press a second loses up to 3% of the batch as beads that fall short, and one every three seconds loses up to 16%. The guide turns red when that's more than a few beads.
- For a head that's thick enough to slide out ahead of the liquid, which in a full jar is about 6 cm, the promise is kept. The green then narrows, to 2 cm at the top.

### Pour, Fill the cup and Show me

**Pour** (Space) aims and tips for you, and leaves you the height, from 30 to 120 cm. You can change that as it pours, by Height or by dragging the jar. A drag sets Height at once, to where the jar will come to rest under the pointer, and the jar follows at its usual pace. Once it's empty, the jar waits for the last of its stream to land.

**Fill the cup** (F) pours about 400 units a second, counting any froth, from 30 cm. It goes on until it's pressed again, the jar is empty or the feast ends. Dragging its jar does nothing. Height keeps its own figure meanwhile, and changing it only sets the next pour's. A jar that's on the far side is carried back to its own side first.

Both use the held jar unless it's empty, or else the fuller one. They take over from each other, and the bead, the wheel, T, R or a step sideways takes over from either. If either is stopped under a drag, the drag goes on from where the jar is, however far to the side the pointer has wandered.

**Show me** has the cook make five pours, starting with whatever is in the jars.

Pour, the cook and Fill the cup carry on while guests are called, chosen and served.

### The list of pours

Chocolate counts toward the pour in which it left its jar, whenever it lands, and so do its splashes and the froth that it makes. A pour's height is that of the lip above the floor.

Only the held jar begins a pour. It begins a new one if the other jar has poured since, or if it has paused for over three seconds and been moved or tipped meanwhile. So a jar that nobody moves or tips stays on the same pour, however long it pauses. Pressing on a jar, or holding it still, isn't moving it. Tipping it back is, so a late drip that happens to leave just then begins a pour.

A jar that's let go finishes its own pour, and anything else that it slops is in the ledger but under no pour. A head that slumps off a standing jar, and whatever overflows the cup, counts toward the pour that's newest at that moment.

### The cup and the guests

**Call the guests** starts a feast with whatever is in the jars, and sets an empty cup between them. Only Start over allows another.

**The cup** is 10 cm wide and 6 cm deep. Chocolate lands, froths, drains and overflows there as in a jar, so until it's served it loses nothing unless its liquid or its froth is above the rim. It overflows on its right, and can still be poured into by hand after the feast.

**The guests** are the farmer, the weaver, the scribe, the priest and the king. Each wants 1,200 units, with a head of 1, 2, 3, 4 and 5 cm in turn. A guest says "Too little" under 1,200 units, else "Too flat" if the head is short to the nearest millimeter, and else "Pleased". Half a millimeter rounds up, so 95 units of froth show as 1.0 cm.

**Serve** (S) gives whoever is waiting exactly the cup's liquid and froth, gives nobody else anything, and leaves the cup empty. Only Start over then changes that guest's cup or remark.

Serve does nothing if the cup is empty or nobody is waiting, or for a second after a cup. A press that comes too soon doesn't put off the next. That second goes by the clock and not by ticks, so a slow device doesn't stretch it, and Serve isn't grayed out for it.

One limit is that a very thick head can slump off a full cup, and leave it short. After seven pours from 120 cm, a cup that's just what the king wants can be under 1,200 units a second later. Nothing warns of it, though the hint then says to fill the cup again.

### Whose turn it is

At the call and after each cup, it's the turn of the first guest in the usual order who has no cup, and time passing never hands it on. Someone is waiting for as long as the feast goes on, and it's never a guest who has had a cup. The list marks them, since a phone may have scrolled away from the wall.

**To choose who drinks next,** click or tap a guest's picture or their name in the list, or press 1 to 5, as the feast's bar says. During a feast, choosing a guest who has no cup makes them the one who's waiting, and any other choice does nothing. Choosing moves no jar and no chocolate, and changes nobody's cup.

A jar or its bead in front of a picture takes the press. A second finger can choose a guest while the first drags a jar.

### The end of the feast, and what's saved

The feast ends when all five have been served, in any order, or when more than 6,800 units have been spilled or served in all. Any guest without a cup then "Went without". Spills from before the call count too, and if they're already past 6,800 the feast ends at once, as 0 of 5 in 0:00.

The best feast has the most guests pleased, and then the least time. Only that is saved. A reload or Start over brings a fresh batch, and clears the best head.

### The hints

A hint never:
- says to tip while the guide is red;
- speaks of the dotted line or the bead while the jar is too low to have them;
- says to go higher while Height shows 120 cm;
- says that it's all on the floor unless all 8,000 units are;
- calls a cup "just what this guest wants" unless it would please them at that moment;
- asks for more froth while the cup's head, to the nearest millimeter, meets the waiting guest's wish.

The last covers "wants more froth", "Add froth", Pour's "The longer the fall, the more froth", and the hints to aim at the other jar and to pour it back. During Pour below 120 cm, the hint then says to fill the cup or to serve it. "That's enough", while the cup fills, goes by its units and not its head.

While the cup's head is short, the hint guesses from the jar that Fill the cup would use. **It says "That should be froth enough" when that jar is at least 9% froth, and 4% more for each centimeter that the cup's head lacks.** Froth comes out first, so a jar with over 5,000 units counts as 5,000. For the king and an empty cup that's 29%, or 1,450 units of froth in a full jar.

The hints have these limits:
- The guess goes by the cup's head and not its units, so it's too hopeful about a cup that's nearly full. It's also too hopeful if you wait while the froth drains, and about a jar with too little to fill the cup.
- The guess has some to spare, so it can ask for one pour more than is needed.
- Froth that's split between the jars isn't added up, since only one fills the cup. The hint doesn't say to take the other jar, even if that has all the froth.
- Following the hints needs a quick stop. In the usual order, with up to two seconds to read each hint and 0.4 seconds to stop each fill, they please all five. With half a second to stop, they please four. Slower still, too little is left to froth for the king, and the hint keeps asking for more.
- They go in a circle over a flat cup. They say "Add froth", then "That's enough" as soon as Fill the cup is pressed, and "Add froth" again when it's stopped.

### Small screens

Where the feast's bar is narrow beside the panel, each of its lines breaks before its figures, so that the words keep their size. A small window then scrolls down a little further for the last controls.

A phone on its side shows no hints until the guests are called, so there only the red guide warns of a miss.

## The code

All of it is in site/src. The simulation is in rules/, which has no vars or views.

| In rules/ | What it holds |
|-|-|
| kitchen.stet | Start here. It has the whole batch, the tick and the main claims. Its parts hosting.stet and ledger.stet have the feast's methods and the ledger. |
| outflow.stet, stream.stet, landing.stet | These are the steps of a tick, in which chocolate leaves a vessel, falls and lands. |
| jar.stet, contents.stet, surface.stet, shape.stet | These model one jar or the cup: its motion, its froth, its levels and its sizes. |
| hand.stet, steady.stet, cook.stet | These say what each input does by hand, under Pour and under Fill the cup, how those two steer, and what the cook does. |
| aim.stet, guide.stet, hint.stet | These work out the dotted guide and the hints. |
| feast.stet, guest.stet, outcome.stet | These keep the guests' cups and turns, their remarks and the best feast. |
| numbering.stet, journal.stet | These number the pours and list them. |
| luck.stet | This has the numbers that look random, and lists what each is for. |
| account.stet, laws.stet | Only claims read these. They restate the rules apart from the code, so that one slip can't change both. |
| bench.tests | This is the rig for the tests of the rules. |

| Beside it | What it holds |
|-|-|
| session.stet | This is the page's state, and every way in which that changes. |
| app.stet and the other .stet files | These are the views, the camera, the keys and the sound. |
| paint/ | This is the drawing, which never changes the simulation. |
| The .tests files | These are the page tests, each named for its view or its subject. They share helpers.tests and feast_helpers.tests, and twin.tests has the twin. |

Of Stet's parts the page uses the look, icons, the dialog, shortcuts and storage. It leaves extra/gestures, which pans and zooms a whole picture, since a drag here takes hold of one jar. It leaves extra/data_table, since the ledger, the five guests and the four latest pours are short lists with nothing to sort or filter.
