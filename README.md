# Pools of Stage Light

This is a stage lighting calculator for a company that takes the same few lamps to a different hall
each week. It works out how many lamps cover the stage, where they stand and how they're aimed. It
draws the result from the audience, from above and from the side, and graphs the light on the
actors' faces.

## Run it

    stet run --watch    # serves it at http://127.0.0.1:8080
    stet release        # writes the site to site/dist

It has no server. It's written in Stet, which needs Node 22.15 or later. Stet's pages are
experimental, and this one has only been tried in Chromium.

## Plan a hall

The page opens with three made-up halls, and four lamps of 500 W. To plan a hall of your own:

1. Press the + beside the tabs, name the hall "Alex library", and press Save.
2. Type or slide the measurements. Enter 7 as "Stage width", 3 as "Stand height" and 5 as "Distance
   to the stage".
3. The page says "3 lamps cover the stage", and that every face gets at least 276 lux. The rigging
   sheet puts the stands at 1.17, 3.50 and 5.83 m, with each lamp 9° down and straight ahead.
4. Print the sheet, and take it to the hall. Rig to its lengths, since its angles are rounded.

If some of the stage stays dark, choose "Spread evenly" or "Light the middle", or take a change that
the page offers. If stands may only go in the aisles or along the walls, list those under "Places
for stands". "Solo lamp" makes the center brighter, for songs and speeches. Drag the actor to see
the shadows and the light on the face, and drag the lamp in the side view to move the stands.

## What's proved, and what's only tested

**Proved for every input** are the limits that a plan keeps to, where its dark is marked, where the
solo lamp hangs, and that measuring one hall leaves the others' own measurements alone. Each rule
below that's proved says so, and says where its proof stops.

**The choice of plan and the advice are proved only among the rigs that the page finds.** How well
it looks is only tested. So "covered" can be trusted, but "it takes 5 lamps" doesn't mean that 4
can't do it. Orlando says just that, and yet 4 lamps cover it from the places 0 and 12.

**Three rules are checked on every call.** The code tests its own answer, and it's proved that
nothing gets past that check. They're marked too.

**Everything else is only tested.** That takes in the formula for the light, the tilts and turns,
the shadows, all that's drawn or written, and typing, dragging, touch and saving. The tests compare
the page with answers worked out by hand, and the rules with separate, plain models. They also rig
generated halls from their sheets alone, to see that each is dark just where it's marked. The light
is a model, and hasn't been compared with a meter.

    stet prove --thorough
    stet test --thorough --scripts

## Known faults

- With places, "Light the middle" can light less with brighter lamps, and wrongly say that leaving
  one out helps (Orlando, the place −2, 1300 and then 1400 lm).
- Aim says "fanned out" when all point straight ahead (Yeoville, 1 stand, 800 lm, "Light the
  middle").
- A double click on a place's × removes two places.
- After a number is typed without Enter, the first click on a button can miss (Yeoville, width 14,
  Print).

## The rules

### The light

- The stands are in one row. If there are more lamps than stands, they share stands and fan out.
- Brightness is the lumens that leave a lamp. A beam fades like a bell curve, and its angle is its
  whole width out to half brightness. Spill beyond that is graphed but never counted.
- The circuit limit is in amps at 230 V, with nothing else plugged in.
- **A beam that never meets the floor gets no oval,** whether it points up or meets the back wall
  first. That's checked on every call. The ovals stop at the wall. Their shapes are only tested, and
  so is that a beam which does meet the floor gets one. It may not if it only grazes the floor, or
  runs almost along the stage and lands far to one side.

### What every plan keeps to

These are proved, with the solo lamp or without.

- **It never uses more lamps or stands than the company owns, or more power than the circuit
  carries.**
- **No stand carries more than "Lamps per stand", and no two are under 1.00 m apart.** In a hall
  with places, every stand is at one of them, though not all need be used. Any other arrangement
  counts for nothing, whether in a plan, a tab, an offered change or the lamps and stands said to be
  needed.
- Each lamp is at the height and distance that were entered, and points at face height on the
  actors' line. Lamps with one stand number are in one spot, and no number is skipped. Where across
  the stage they aim, and where they stand in a hall without places, are only tested.
- Each stand and each aim is at a whole centimeter, so the sheet gives the very plan that was
  judged. There's no room for error: an aim that's 1 cm out can open a gap.
- **Coverage is judged at face height,** from the plan's own lamps, in the middle of each centimeter
  of the actors' line. When the stage's front hides a lamp is only tested.
- **A centimeter is marked dark just when it gets less light than a face needs.** The dark stretches
  are in order, and none is split in two. No face gets less than the least light that's reported.

### Which plan it shows

These leave the solo lamp aside, and are proved among the rigs that the page finds.

- For each number of the company's stands, the page looks for the fewest lamps that cover the stage.
  Of those that the lamps and the circuit allow, it shows the plan on the most stands, since its
  light is more even. So **"fewest" means the fewest on that many stands:** Yeoville gets 4 lamps on
  4 stands, and 3 on 1 stand if only 3 are allowed. The proof says that much, and that lamps only
  share a stand if no plan on more stands covers.
- Only if none covers does the choice of "Spread evenly" or "Light the middle" matter. The page then
  uses the lamps and stands that leave the least dark that way. A tie goes to more lamps, and then
  to more stands, which is only tested. One more lamp moves all the others, so a lamp is left out if
  the page finds nothing as good with it.
- **Being allowed another lamp never leaves more dark,** whether it's borrowed or the circuit is
  stronger.
- **Another stand, a higher "Lamps per stand", or another place in a hall that has some, never
  leaves more dark,** and never raises the lamps that covering is said to take.
- **Brighter lamps, or faces that need less light, never turn a covered stage dark,** and never
  raise the lamps that covering is said to take. But a stage that's already partly dark can get
  darker.
- The search always ends without a fault, though it may be slow, and the browser could run out of
  memory or stack.

**"Light the middle" leaves no gap inside,** so any dark runs to an end of the stage. That's checked
on every call, but what it lights is only tested. **A rig that only this choice comes across doesn't
count as covering.** Its aims depend on the brightness and the need, so counting it would let
brighter lamps turn a covered stage dark. With places and up to six lamps, there's such a rig in
about 1 of 80 generated halls that are a lux short of covered, and in more with more lamps.

### The advice

These too leave the solo lamp aside, and are proved among the rigs that the page finds.

- **"Covering it takes N lamps"** is the fewest on any number of the company's stands. The page
  covers the stage just when N are owned and the circuit carries them, under either choice. N
  doesn't depend on the lamps owned, their watts or the circuit.
- "Your lamps would cover it on N stands" gives the fewest on which the page covers it, but the plan
  doesn't use them. If there's no such number, more stands wouldn't get it covered.
- The places are blamed just when the stage isn't covered, and would be with them cleared.
- Each change that's offered covers the stage. It sets just the distance, the stands' height or the
  beam angle, to the amount shown, so it never raises a safety limit.
- A hall's tab and its plan always agree on whether it's covered.

Finding the offered changes is only tested, and so is the wording. The places are blamed last.
"Leaving out 1 lamp" never counts a lamp that the stands have no room for. "On 2 stands, even 8
lamps wouldn’t cover it" gives the stands owned, or fewer if the places take fewer, and the most
lamps that those carry, up to 24.

### The search in a hall without places

- The lamps take equal shares of a stretch that's centered on the stage, and each stand faces the
  middle of its lamps' shares. It's proved that, for each number of lamps and stands, equal shares
  of the stage itself are taken if they can be rigged and cover it.
- Otherwise the page tries every whole centimeter of spacing, from nothing until the outer shares
  are centered on the stage's ends, and takes one near equal shares. It tries no wider spacing, no
  unequal shares and nothing off center.
- "Spread evenly" is equal shares of the stage. "Light the middle" takes the spacing that lights
  furthest to both sides of the center.

### The search in a hall with places

- The page tries every choice of places, and takes those nearest to the faces that cover. The plan
  needn't be symmetrical. Since the most stands are preferred, **a stand goes up even if its lamp
  adds next to nothing:** with places at 4.50 m and 29.00 m, Yeoville gets a fourth lamp at 29.00 m,
  though three at 4.50 m cover it.
- It tries every way to deal up to 5 lamps among those stands, or up to 10 between two. It deals
  more in at most three ways: evenly, nearly so, and by how much of the stage is nearest to each
  stand.
- For each deal it tries equal shares, and a walk from each end of the stage, in which each lamp in
  turn is aimed as far along as still lights the first dark spot. Up to 5 lamps also try crossing to
  the far side. It keeps the aims that light the dimmest face best.
- If none of those covers, it walks again with one outer lamp aimed at the stage's very end. The
  last lamp turns as far toward the other end as it can, and the aims between aren't all tried.
- **Each of those rigs counts if it covers, however narrowly.** That's proved for the rigs that are
  tried. But to stay quick, the search skips places and deals that are too faint, and gives up on a
  deal that falls a tenth short, or about a quarter if a beam takes in the whole stage. So it's only
  tested that, with Solo lamp off, a covered plan's own least light can be typed as the need and the
  stage stays covered. That held in all of 136,000 generated halls.
- **A cleverer rig may cover where the page finds none.** Given 2% more light, it covers at least 9
  in 10 of the halls that a full scan of two lamps does, and all 100 tested with a quarter more.
  With 2% more, it matches a scan of four lamps on one stand, with the outer two at the ends, in all
  100. In about 1 of 1,000 generated covered plans, a lamp that shares a stand could come down.
- "Spread evenly" is equal shares of the stage, from the deal that leaves the least dark. "Light the
  middle" takes the longest unbroken stretch that it finds around the center. Lamps that can't light
  the center point as near to it as they can and still light someone.
- That stretch may miss the center if it leaves less dark, or else one more place or lamp could make
  things worse. It missed a center that could have been lit in about 1 of 150 generated dark halls.

### The solo lamp

- One more lamp hangs on the plan's stand that's nearest the center, or on the left of two that are
  equally near. It's aimed at a face at half the stage's width, rounded up to a whole centimeter.
  **It goes up just when the stage is covered, another lamp is owned, and the circuit and that stand
  can carry it,** and so never on another stand. It's added last, and **no other lamp or stand moves
  or turns.** All of that is proved, but that the page follows the switch is only tested.
- **It never gives a face less light.** That's checked on every call, and it's only tested that the
  check never fails.
- If it can't go up, the switch stays on, and a line says why, naming each limit that's in the way.
  No lamp is kept back for it. So Yeoville gets none, since it uses all 4 where 3 could cover it.
- The sheet lists it as "Solo". The pictures, the graph, every lux figure, Aim, Load and "4 lamps on
  3 stands" include it. From above, "Solo +" is over its stand's numbers. The side view's caption
  calls it the solo lamp, if no other points more nearly at the actor.
- It's no part of covering the stage, so the headline, the tabs and the offered changes ignore it,
  and it isn't a lamp to spare.

### The halls

The lamps, "Lamps per stand" and the cast are the same in every hall, and the rest belongs to the
hall whose tab is open. It's all saved in the browser, and every window shows the same hall. "Lamps
per stand" starts at 4 and "Solo lamp" starts off, also in a saved tour that doesn't have them.

These are proved:

- Each setting, and the solo switch, changes just what it's named for, and never a place or another
  hall's own measurements. Adding or removing a hall leaves the others as they were. A new hall has
  no places, and its solo lamp is off.
- A place is added just when it's new and the hall has fewer than six, and changed just when it's
  listed and wouldn't repeat another. Adding, changing or removing one keeps the rest.
- Renaming a hall changes no other, unless the two are alike in name and all else. That the dialog
  renames the hall that it was opened for is only tested.
- Undoing an offered distance or height leaves the other halls' own measurements alone, keeps the
  same hall open, and does nothing if its hall is gone. That it's given the right hall, and that the
  old amount comes back, are only tested.

### The page

- A place is a whole centimeter on the sheet's tape, from −5.00 m to 29.00 m, where minus is left of
  the stage's left end. Anything else is refused.
- A number or a place that's refused is explained in the form, until it's put right. If its field or
  that message goes out of sight, a notice stays for 15 seconds. It gives the field, its hall if it
  has one, what was typed and the number that still counts. A "New place" that was typed and never
  added gets one too.
- A touch that scrolls changes no measurement, and doesn't move the actor. A finger sets a slider
  once it has gone sideways. Moving a slider replaces whatever is typed in its field.
- After an offered change, a notice says for ten seconds what changed, and for a beam angle that
  it's for every hall. Its Undo puts back that one measurement where it was changed, whichever hall
  is open, and even if it has been changed again since. If that hall has been removed, a beam angle
  is still put back, and otherwise the page says why nothing was undone.
- When the tabs don't all fit, an arrow at each end counts the halls beyond it, and brings the next
  ones into sight. The open hall's name is shown when it's opened or added.
- The sheet also gives the stage width, face height, beam angle, brightness and limit per stand that
  the plan is for. It explains a minus if it has one.

## Speed

The search grows with lamps times stands. With 4 lamps, a slider step takes 15 to 90 ms, and up to
0.15 s with six places. With 24 lamps it takes up to about 3.5 s without places, and about a second
in most halls with six. If they're faint and allowed 24 to a stand, it can take about 30 s.

## The code

site/src/rules has the arithmetic and its proofs, with no state or views. Start at plan.stet.

- search.stet finds the lamps and stands that cover a stage, and least_dark.stet those for one that
  can't be covered. coverage.stet judges each rig, with the sums in light.stet.
- Without places, spaced.stet proposes the rigs, and rig.stet lays them out. With places,
  placed.stet does, with dealing.stet to share the lamps out and aiming.stet to aim them.
- solo.stet places the solo lamp, and remedy.stet finds the changes to offer.
- A module's lemmas are in its `_proofs` part, and comparisons.stet has the ways in which they
  compare two setups.

In site/src, state.stet has what the page knows, and words.stet has how it's put to the reader.
views/ has a file for each picture and panel, and every number is typed through number_input.stet.

Tests are beside the file that they test. helpers.tests has the halls and steps that they share, and
read_back.tests compares a whole page with its plan. Its sums, the `plain_` models, the spec
functions and aiming.stet's quick sums each repeat other code on purpose, so that one slip can't
change both.

The page uses Stet's look, icons, tabs, dialog, toasts, tooltips and data table. It leaves out
extra/zoomable, since a drag in a picture moves the actor or the lamp, and each picture already fits
the whole hall. It leaves out extra/undo, since only removing a hall and taking an offered change
lose much, and their toasts have Undo. The places are a few rows of the form, and not
extra/data_table or the combobox's chips, since each is a number to edit in place. Hidden halls are
reached by arrows and not a menu, since a menu of 50 would have to be scrolled too. The form on a
phone isn't a dialog's sheet, since that's modal and the pictures have to scroll behind it.
