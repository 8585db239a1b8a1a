# Chocolate from a Height

Maya cooks raised a prized foam on chocolate by pouring it from one jar into another. This page lets you try it. Lift a jar, tip it over the one on the floor, and pour back and forth from ever higher until the froth stands above the rim.

It's written in Stet and draws on a 2D canvas. Stet's pages are experimental, and this one has only been tried in Chromium.

## Open questions

The brief doesn't settle these, so each is left as it is until the owner decides.
- **Should the dotted line follow a heavy stream?** It shows a gentle one, and a heavier one is thrown further. From 120 cm, with the line green but in the far half of the jar, holding T down spills up to 90% of the batch. The line could follow the real flow, or turn green only where any flow would land.
- **Should "Latest pours" trace each drop to its own pour?** Whatever lands counts toward the newest. So if the standing jar is snatched away and slops while a stream is still falling, that stream's spills are listed under the slop.
- **Should the jars be solid to each other?** One that's going home passes in front of the held one, and chocolate that's on both at that moment may go through a wall.
- **Should froth need liquid at the very spot where a drop lands?** It needs 200 units anywhere in the jar, so a drop on the bare bottom of a tipped jar can make some.
- **Should the best head be kept?** A reload or Start over clears it, with no way back.

## Using it

- **Drag a jar** into the air, and it stays there. A dotted line shows where a gentle stream would land.
- **Pull its jade bead,** or turn the wheel, to tip it.
- **Pour** aims and tips for you, and leaves you the height, which you can change as it pours.
- **Show me** has the cook make five pours, starting with whatever is in the jars.
- The arrow keys move a jar, T and R tip it and bring it back, Space pours, and Escape puts it down. With no jar in hand, ↑ takes the fuller one, and ← or → takes the one on that side.

Nothing is saved, so a reload starts a fresh batch. With Node 22.15 or later:

    stet run --watch    # serves it at http://127.0.0.1:8080
    stet test           # the page's tests need Chromium
    stet prove
    stet release        # writes the site to site/dist

## Its rules

**Chocolate is counted in whole units.** It's proved that the two jars, their froth, what's in the air and what's spilled always add up to 8,000, and that the five figures that are worked out for the ledger are those amounts. It's also proved that in a tick the spills grow by just what lands outside the jars, and never shrink. That the page shows each figure beside the right label is only tested.

**It pours only when its surface is above the lip.** It's proved that in any tick:
- no liquid leaves a jar unless the liquid's level is above the lower lip, and no froth unless the top of the froth is, whatever lands in the jar meanwhile;
- some liquid does leave, if there is any and its level is a quarter of a centimeter or more above the lip.

Working out those two levels is only tested, against counting the squares under them. So is how fast a jar pours, and that froth does slide off when it should.

**New froth depends on the speed and the amount that land in liquid.** It's proved that after any tick each jar holds exactly the liquid and the froth that come of pouring, then taking in each landing in turn, and then draining, where:
- a landing makes `units × (speed − 140) / 1,800` of froth, with the speed in whole cm/s, the remainder carried over, and never more froth than what landed;
- it makes none at 140 cm/s or less, or in a jar that has under 200 units of liquid as it lands;
- a 6,000th of the froth drains back into the liquid, with the remainder carried over, and with a head of under 100 units draining as fast as one of 100.

It's also proved that more or faster never makes less, that the tick reports the froth that each landing really made, and that the froth on the jars and in the air grows in no other way.

These proofs start from a landing's jar, speed and amount. Which jar a drop lands in, its speed there, and whether a unit of it splashes back up are only tested. So is adding the landings up for "Latest pours", and that chocolate in a jar only gets out by its mouth, even if it has fallen back into the jar that poured it.

**What you see** is only tested. Page tests read pixels back to check:
- the chocolate in a standing jar and a tipped one, and that a slosh is high at the lip that it slops over;
- that the stream is unbroken and narrows, and that a thin one goes on as beads;
- the bubbles that a high pour drives into the liquid;
- that the head is as thick as it's counted, jiggles under the stream, settles, drains, slides to the lip and crosses in clumps;
- a puddle, the close-up, the dotted line and the mark of the height.

Several of these learn where to look from a twin of the page, which runs the same rules beside it. They show that the picture follows the rules, and not that the rules are right. The rest of the painting, such as the patterns, the room and the ripples on bare chocolate, was checked by eye.

The proofs are about calls that return, and don't show that the page can't panic. Nothing is left to a check at run time, apart from the language's own guards. Of the hints, it's proved only that none asks for the dotted line or the bead while the jar is too low to have them. Everything else is only tested: the slosh, the stream's fall, the aim, the cook, the controls and the layout. The sound's notes are tested, but nobody has listened to it.

## What was decided

The brief leaves these open.
- Gravity is about half of the real figure, so that the stream can be watched. The motion is made to feel right, and isn't a measured model of chocolate.
- Froth takes four times the room of its liquid, and half of it drains in 35 seconds. It can stand 4 cm above an upright rim, and any more slumps off.
- A head reaches the lip before the liquid under it does, so it can slide out first.
- "The head" is the froth on both jars, as thick as it would be in one. A pour's height is that of the lip above the floor.
- Only one jar is held at a time, and the other goes back to its place. After Pour, the empty jar waits for the last of its stream to land.
- The wheel and T tip a jar that's upright, or within 6° of it, toward the other one.

## The code

| In site/src | |
|-|-|
| rules/ | The simulation, with no vars or views. Start at kitchen.stet, which has the tick and the main claims. account.stet has the formulas that those claims hold it to |
| paint/ | The drawing, which never changes the simulation |
| session.stet | The page's state |
| twin.tests | The twin that the tests of the drawing run beside the page |
| app.stet and the rest | The views, the camera, the keys and the sound |

Of Stet's parts it uses the look, icons, the dialog and shortcuts. It leaves extra/gestures, which pans and zooms a whole picture, since a drag here takes hold of one jar. It leaves extra/data_table, since the ledger and the four latest pours are short lists with nothing to sort or filter.
