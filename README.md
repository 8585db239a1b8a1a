# Chocolate from a Height

Maya cooks raised a prized foam on chocolate by pouring it from one jar into another. This page lets you try it. Lift a jar, tip it over the one on the floor, and pour back and forth from ever higher until the froth stands above the rim. Then call five guests, and serve each a cup before it drains.

It's written in Stet and draws on a 2D canvas. Stet's pages are experimental, and this one has only been tried in Chromium.

## Using it

- **Drag a jar** into the air, and it stays there. A dotted guide shows the spread from a gentle stream to a heavy one, and is green when all of that goes into the other jar.
- **Pull its jade bead,** or turn the wheel, to tip it. A scroll that's more sideways than up or down does nothing.
- **Pour** aims and tips for you, and leaves you the height, which you can change as it pours, by Height or by dragging the jar.
- **Show me** has the cook make five pours, starting with whatever is in the jars.
- **Call the guests** sets out a cup. **Fill the cup** (F) pours into it until you press it again, and **Serve** (S) hands it over. For a second after that, Serve does nothing.
- **Choose who drinks next** by clicking or tapping a guest's picture or their name in the list, or with the keys 1 to 5.
- The arrow keys move a jar, T and R tip it and bring it back, Space pours, and Escape puts it down. With no jar in hand, ↑ takes the fuller one, and ← or → takes the one on that side.

Only the best feast is saved, so a reload starts a fresh batch. With Node 22.15 or later:

    stet run --watch    # serves it at http://127.0.0.1:8080
    stet test           # the page's tests need Chromium
    stet prove
    stet release        # writes the site to site/dist

## Its rules

Time moves in *ticks*, 120 to the second. The proofs are about the rules behind the page, and don't show that it can't panic. That each control calls on the right rule, and that the page shows the right figure, guest and hint, is only tested. So is anything else that isn't called proved here, such as the slosh, the stream's fall, the aim, the cook and the layout.

**Chocolate is counted in whole units.** It's proved that:
- the two jars, their froth, the cup, and what's in the air, spilled and served always add up to 8,000;
- the ledger's seven figures are those amounts;
- in any tick, the spills grow by just what lands outside the jars and the cup.

**It pours only when its surface is above the lip.** It's proved that in any tick:
- no liquid leaves a jar unless the liquid's level is above the lower lip, and no froth unless the top of the froth is, whatever lands in the jar meanwhile;
- some liquid does leave, if there is any and its level is a quarter of a centimeter or more above the lip.

Working out those two levels is only tested, against counting the squares under them. So is how fast a jar pours, and that froth does slide off when it should.

**New froth depends on the speed and the amount that land in liquid.** In each tick a jar pours, takes in whatever lands in it, and drains. It's proved that it ends with exactly the liquid and the froth that these rules give:
- liquid that lands makes `units × (speed − 140) / 1,800` of froth, with the speed in whole cm/s, and never more froth than what landed;
- it makes none at 140 cm/s or less, or in a jar that has under 200 units of liquid as it lands;
- a 6,000th of the froth drains back into the liquid, and a head of under 100 units drains as fast as one of 100;
- any fraction of a unit is carried over to the next time.

It's also proved that landing more or faster never makes less froth, and that a tick makes froth in no other way.

Which jar a drop lands in, its speed there, and whether a unit of it splashes back up are only tested. So is the rule that chocolate in a jar only gets out by its mouth, even if it has fallen back into the jar that poured it.

**A green guide is a promise.** Tip a jar that has come to rest where the guide is green, no faster than a held T, and its stream goes into the other jar, apart from splashes and a stray bead. From 40 to 120 cm the green spans 5 cm. Both are only tested, by pouring from each end of the green at many heights and paces, and both have an exception near the top, under "What was decided".

Once liquid is pouring by hand, the guide goes by the real flow. While that's missing, the guide is red and shows where it will land, and the hint says so. It's proved that the hint never says to tip while the guide is red, and that it warns of a miss just when the guide shows one. That the guide is right about the miss is only tested.

It's also proved that no hint speaks of the dotted line or the bead while the jar is too low to have them, or says to go higher while Height shows 120 cm.

**No drag takes the aim from Pour or Fill the cup.** Dragging Pour's jar sets only its height, from 30 to 120 cm, and dragging the jar that fills the cup does nothing. It's proved that while either runs:
- pressing on its jar changes nothing but the pointer's hold;
- moving the pointer doesn't end it, tip the jar or move it sideways, and while the cup fills it doesn't change the height either;
- letting go at 30 cm or more leaves it running;
- until the jar is empty, a tick steers it just as it would with no drag.

The height that a drag sets is only tested, against Height. So is that the bead, the wheel, the keys and Stop take over.

**Chocolate counts toward the pour in which it left its jar,** whenever it lands, and so do its splashes and the froth that it makes. It's proved that no drop changes from one pour to another in the air, that no pour is listed twice, and that a pour is only credited with the spills and the froth of its own drops. Which pour a drop is given as it leaves the lip is only tested. So is that each landing is counted just once, and that new froth is put down to the drop that made it.

**A jar that nobody moves or tips stays on the same pour,** however long it pauses. The held jar begins a new pour if it has paused for over three seconds and been moved or tipped meanwhile, or if the other has poured since. This is only tested.

**What you see** is only tested. Page tests read pixels back to check:
- the chocolate in a standing jar and a tipped one, and that a slosh is high at the lip that it slops over;
- that the stream is unbroken and narrows, and that a thin one goes on as beads;
- the bubbles that a high pour drives into the liquid;
- that the head is as thick as it's counted, jiggles under the stream, settles, drains, slides to the lip and crosses in clumps;
- a puddle, the close-up, the guide and the mark of the height;
- the cup, its liquid and its head, which guest is lit, and that each remark has its own face;
- that a jar is plain inside, and that a stream goes in behind its near rim.

Several of these learn where to look from a twin of the page, which runs the same rules beside it. They show that the picture follows the rules, and not that the rules are right. The rest of the painting, such as the patterns, the room and the ripples on bare chocolate, was checked by eye.

The sound's notes are tested, but nobody has listened to it.

## The feast

**Call the guests** starts a feast with whatever is in the jars, and sets an empty cup between them. Only Start over allows another.

**The cup** is 10 cm wide and 6 cm deep, and chocolate lands, froths, drains and overflows there as in a jar. What's proved above about a jar's lip and its froth is proved of the cup too, so until it's served it loses nothing unless its liquid or its froth is above the rim. How much then runs off is only tested. So are its sizes, and that its overflow counts toward the newest pour.

**Fill the cup** pours about 400 units a second from 30 cm, until it's pressed again or the jar is empty, and leaves Height alone. By hand, the guide is also green where its whole spread goes into the cup, with the same promise until the cup is full. That green is 3 cm wide at 30 cm, and gone by 55. All of this is only tested.

**The guests** are the farmer, the weaver, the scribe, the priest and the king. Each wants 1,200 units, with a head of 1, 2, 3, 4 and 5 cm in turn. It's proved that:
- serving gives whoever is waiting exactly the cup's liquid and froth, judged by their own wish, gives nobody else anything and leaves the cup empty, and that it does nothing if the cup is empty or nobody is waiting;
- no two cups are served less than a second apart, and a press that comes too soon changes nothing, so it doesn't put off the next;
- "Served" is the sum of those cups, and nothing short of Start over changes a guest's cup or remark once it's given;
- a guest's remark on a cup is "Too little" under 1,200 units, else "Too flat" if the head is short to the nearest millimeter, and else "Pleased".

That the page gives Serve the right time is only tested, and so is that filling carries on.

**The turn** can be given to any guest who has no cup. It's proved that:
- at the call and after each Serve, it's the turn of the first guest in the usual order who has no cup, and time passing never hands it on, so with no choosing they come from the farmer to the king;
- during a feast, choosing a guest who has no cup makes them the one who's waiting, and any other choice does nothing;
- choosing moves no jar and no chocolate, and changes nobody's cup;
- someone is waiting for as long as the feast goes on, and it's never a guest who has had a cup.

Which guest a key, a name or a picture chooses is only tested, and so is that a jar or its bead in front of a picture takes the press. So is that Pour, Fill the cup and the cook carry on through a choice.

**The feast ends** when all five have been served, in any order, or when more than 6,800 units have been spilled or served in all. It's proved that it ends then, and only then. The result's count and time are only tested. So is that filling stops, and that any guest without a cup "Went without".

**The best feast** has the most guests pleased, and then the least time. It's proved that when a result is compared with the best so far, the better one is kept. That every finished feast is compared, and that the best is saved, are only tested.

**The hints** are proved to say that it's all on the floor only when all 8,000 units are, and to call a cup "just what this guest wants" only if it would please them at that moment. "That's enough", while the cup fills, goes by its units and not its head.

It's also proved that no hint asks for more froth while the cup's head, to the nearest millimeter, meets the waiting guest's wish. That covers "wants more froth", "Add froth", and the hints to aim at the other jar, to raise the jar and to pour it back.

While the head is short, the hint guesses from the jar that Fill the cup would use, which is the held one unless it's empty, or else the fuller. **It says "That should be froth enough" when that jar is at least 9% froth, and 4% more for each centimeter that the cup's head lacks.** Froth comes out first, so a jar with over 5,000 units counts as 5,000. For the king and an empty cup that's 29%, or 1,450 units of froth in a full jar. The guess can be wrong:
- It goes by the cup's head and not its units, so it's too hopeful about a cup that's nearly full, which has little room for more.
- It's too hopeful if you wait while the froth drains, and about a jar with too little to fill the cup.
- It has some to spare, so it can ask for one pour more than is needed.
- It ignores the other jar, even if that has all the froth.

The guess is only tested. So is that following the hints pleases all five: in the usual order, with up to two seconds to read each hint, and 0.4 seconds to stop each fill.

## Limits

The owner accepts these.
- **A very thick head can slump off a full cup, and leave it short.** After seven pours from 120 cm, a cup that's just what the king wants can be under 1,200 units a second later. Nothing warns of it, though the hint then says to fill the cup again.
- **Froth that's split between the jars isn't added up,** since only one fills the cup. The hint goes by that one, and doesn't say to take the other if it has the head.
- **Following the hints needs a quick stop.** With two seconds to read each hint and half a second to stop each fill, only four guests are pleased in the usual order. Slower still, too little is left to froth for the king, and the hint keeps asking for more.
- **A phone on its side shows no hints until the guests are called,** so there only the red guide warns of a miss.
- **The hints go in a circle over a flat cup.** They say "Add froth", then "That's enough" as soon as Fill the cup is pressed, and "Add froth" again when it's stopped.

## What was decided

The owner settled these.
- The jars may pass in front of each other.
- Landing anywhere in a jar that has 200 units of liquid counts as landing in liquid.
- A reload or Start over clears the best head.
- The head's meter runs to 18 cm.

Above about 85 cm, the draft spreads the slowest and the heaviest streams too widely for both the green's promise and its 5 cm. The owner accepts these two exceptions.
- For liquid the 5 cm is kept, and the promise holds from a held T down to about three presses a second. From the back of the green at 120 cm, one press a second loses up to 3% of the batch as beads that fall short, and one every three seconds loses up to 16%. The guide turns red when that's more than a few beads.
- For a head that's thick enough to slide out ahead of the liquid, which in a full jar is about 6 cm, the promise is kept. The green then narrows, to 2 cm at the top.

The brief leaves these open.
- A stream that's going in has no guide, since a green one would promise that it's safe to tip faster. The spread comes back once the jar has stopped dripping.
- Only the held jar begins a pour. One that's let go finishes its own, and anything else that it slops is in the ledger but under no pour. A head that slumps off a standing jar counts toward the pour that's newest as it slumps.
- Gravity is about half of the real figure, so that the stream can be watched. The motion is made to feel right, and isn't a measured model of chocolate.
- Froth takes four times the room of its liquid, and half of it drains in 35 seconds. It can stand 4 cm above an upright rim, and any more slumps off.
- A head reaches the lip before the liquid under it does, so it can slide out first.
- "The head" is the froth on both jars, as thick as it would be in one. A pour's height is that of the lip above the floor.
- Only one jar is held at a time, and the other goes back to its place. After Pour, the empty jar waits for the last of its stream to land.
- The wheel and T tip a jar that's upright, or within 6° of it, toward the other one.

The owner accepts these, which the ticket for the feast left open.
- The cup's green "from each side" is the red jar's from the left and the blue one's from the right. On the far side a jar rests on the other at 44 cm, so Fill the cup carries it back to its own side.
- The 400 units a second include any froth.
- Height keeps its own figure while the cup fills, and changing it then only sets the next pour's. Pour and Fill the cup take over from each other, and tipping or a step sideways takes over from either.
- Spills from before the call count toward the 6,800. If they're already past it, the feast ends at once, as 0 of 5 in 0:00.
- Half a millimeter rounds up, so 95 units of froth show as 1.0 cm.
- A carried jar passes in front of the cup. The cup overflows on its right, and the guide stays green for it when it's full.
- Calling the guests and serving don't stop Pour or the cook. The cup can still be poured into by hand after the feast.

The ticket for choosing a guest leaves these open.
- Choosing a guest who already has a cup does nothing, since nobody gets a second. Nor does choosing once the feast is over.
- A second finger can choose a guest while the first drags a jar.
- The list marks whoever is waiting too, since a phone may have scrolled away from the wall.
- How to choose is said in the feast's bar, so the hints keep their words.

The ticket for five faults leaves these open.
- A drag during Pour sets Height at once, to where the jar will come to rest under the pointer, and the jar follows at its usual pace.
- If Pour or Fill the cup is stopped under a drag, the drag goes on from where the jar is, however far to the side the pointer has wandered.
- The second after a cup goes by the clock and not by ticks, so a slow device doesn't stretch it. Serve isn't grayed out for it.
- Pour's "The longer the fall, the more froth" counts as asking for more. Once the cup's head is enough, the hint during Pour says to fill the cup or to serve it instead.
- Where the feast's bar is narrow beside the panel, each of its lines breaks before its figures, so that the words keep their size. A small window then scrolls down a little further for the last controls.
- Pressing on a jar, or holding it still, isn't moving it. Tipping it back is, so a late drip that happens to leave just then begins a pour.

## The code

| In site/src | |
|-|-|
| rules/ | The simulation, with no vars or views. Start at kitchen.stet, which has the tick and the main claims. account.stet has the formulas that those claims hold it to, guide.stet says what the dotted guide shows, and feast.stet keeps the guests' cups and whose turn it is |
| paint/ | The drawing, which never changes the simulation |
| session.stet | The page's state |
| twin.tests | The twin that the tests of the drawing run beside the page |
| app.stet and the rest | The views, the camera, the keys and the sound |

Of Stet's parts it uses the look, icons, the dialog, shortcuts and storage. It leaves extra/gestures, which pans and zooms a whole picture, since a drag here takes hold of one jar. It leaves extra/data_table, since the ledger, the five guests and the four latest pours are short lists with nothing to sort or filter.
