# Chocolate from a Height

Maya cooks raised a prized foam on chocolate by pouring it from one jar into another. This page lets you try it. Lift a jar, tip it over the one on the floor, and pour back and forth from ever higher until the froth stands above the rim.

It's written in Stet and draws on a 2D canvas. Stet's pages are experimental, and this one has only been tried in Chromium.

## Using it

- **Drag a jar** into the air, and it stays there. A dotted line shows where its stream would land.
- **Pull its jade bead,** or turn the wheel, to tip it.
- **Pour** aims and tips for you, and leaves you the height, which you can change as it pours.
- **Show me** has the cook make five pours, starting with whatever is in the jars.
- The arrow keys move a jar, T and R tip it and bring it back, Space pours, and Escape puts it down.

Nothing is saved, so a reload starts a fresh batch. With Node 22.15 or later:

    stet run --watch    # serves it at http://127.0.0.1:8080
    stet test           # the page's tests need Chromium
    stet prove
    stet release        # writes the site to site/dist

## Its rules

**Chocolate is counted in whole units.** It's proved that the two jars, their froth, what's in the air and what's spilled always add up to 8,000, and that so do the five figures that are worked out for the ledger. It's also proved that a spill never comes back, short of starting over. That the page shows each figure beside the right label is only tested.

**It pours only when its surface is above the lip.** It's proved that in any tick a jar loses no liquid unless the liquid's level is above the lower lip, and loses nothing at all unless that or the top of the froth is. Working out those levels is only tested: the liquid's against counting the squares under it, and the froth's on examples. That a jar does pour when it should, and how fast, is only tested too.

**New froth depends on the speed and the amount that land in liquid.** It's proved that:
- a landing makes `units × (speed − 140) / 1,800` of froth, with the speed in cm/s, the remainder carried over, and never more froth than what landed;
- it makes none at 140 cm/s or less, or in a jar that has under 200 units of liquid;
- more or faster never makes less;
- the froth on the jars and in the air only grows when liquid lands fast in a jar.

Which jar a drop lands in, and its speed there, are only tested.

The proofs are about calls that return, and don't show that the page can't panic. Everything else is only tested: the slosh, the stream's narrowing and its beads, splashes, draining, the aim, the cook, the controls and the layout. Page tests read pixels back to check where the chocolate and the head are drawn. The rest of the painting was checked by eye. The sound's notes are tested, but nobody has listened to it.

## What was decided

The brief leaves these open.
- Gravity is about half of the real figure, so that the stream can be watched. The motion is made to feel right, and isn't a measured model of chocolate.
- Froth takes four times the room of its liquid, and half of it drains in 35 seconds. It can stand 4 cm above an upright rim, and any more slumps off.
- A head reaches the lip before the liquid under it does, so it can slide out first.
- "The head" is the froth on both jars, as thick as it would be in one. A pour's height is that of the lip above the floor.
- Only one jar is held at a time. The other goes back to its place, and the two can pass in front of each other on the way.

## The code

| In site/src | |
|-|-|
| rules/ | The simulation, with no vars or views. Start at kitchen.stet, which has the tick and the main claims |
| paint/ | The drawing, which never changes the simulation |
| session.stet | The page's state |
| app.stet and the rest | The views, the camera, the keys and the sound |

Of Stet's parts it uses the look, icons, the dialog and shortcuts. It leaves extra/gestures, which pans and zooms a whole picture, since a drag here takes hold of one jar. It leaves extra/data_table, since the ledger and the four latest pours are short lists with nothing to sort or filter.
