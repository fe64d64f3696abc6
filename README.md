# Pools of Stage Light

A stage lighting calculator for a company that takes the same few lamps to a different hall each
week. It works out how many lamps cover the stage, where they stand and how they're aimed. It draws
the result from the audience, from above and from the side, and graphs the light on the actors' faces.

    stet run --watch    # serves it at http://127.0.0.1:8080
    stet release        # writes the site to site/dist

It has no server. It's written in Stet, whose pages are experimental, and it has only been tried in
Chromium. Stet needs Node 22.15 or later.

## Open question

**Should a rig count as covering if only "Light the middle" comes across it?** It doesn't. That
choice aims the lamps for the very brightness and need that were entered, and now and then those
aims happen to light the ends too. Counting them would let brighter lamps, or a plan's own least
light as the need, turn a covered stage dark, and the two choices would disagree. With places and up
to six lamps, it happens in about 1 of 80 generated halls that are a lux short of covered, and 1 of
180 that are 2% short. It's commoner with more lamps.

## Using it

- Type or slide the measurements. The lamps and the cast are the same in every hall, and the rest
  belongs to the hall whose tab is open. It's all saved in the browser, and every window shows the
  same hall. The first three halls are made up.
- When the halls' tabs don't all fit, an arrow at each end of the row counts the halls beyond it,
  and brings the next ones into sight. The open hall's name is shown when it's opened or added.
- A touch that scrolls changes no measurement, and doesn't move the actor. A finger sets a slider
  once it has gone sideways. Moving a slider replaces whatever is typed in its field.
- A number that's refused is explained in the form, until it's put right. If its field or that
  message goes out of sight, as when another hall is opened or the form is hidden or scrolled, a
  notice stays for 15 seconds. It gives the field, its hall if it has one, what was typed and the
  number that still counts. A "New place" that was typed and never added gets one too.
- If stands may only go in the aisles or along the walls, list up to six "Places for stands". A place
  is a whole centimeter on the sheet's tape, from −5.00 m to 29.00 m, where minus is left of the
  stage's left end. A repeat, a seventh, one out of range or one that isn't a number is refused with
  a reason. Places stay put when the hall's measurements change, and a new hall starts with none.
- "Lamps per stand" is a safety limit for all halls, so the page never suggests raising it. It starts
  at 4, also in tours that were saved before there was one.
- "Solo lamp" makes the center brighter, for songs and speeches. It's saved with its hall, and is off
  in the samples, in a new hall and in halls that were saved before there was one.
- Drag the actor across the stage to see the shadows and the light on the face. Drag the lamp in the
  side view to change the stands' height and distance.
- If some of the stage stays dark, either spread the lamps evenly or light the middle without a gap.
  The page also offers a distance, a height or a beam angle that would cover it, if it finds one.
- After an offered change, a notice says for ten seconds what changed, and for a beam angle that it's
  for every hall. Its Undo puts back that one measurement where it was changed, whichever hall is
  open, and even if it has been changed again since. If that hall has been removed, a beam angle is
  still put back, but for a distance or a height Undo changes nothing, and says why.
- Print the rigging sheet, and take it to the hall. Rig to its places, since its angles are rounded.
  It also gives the stage width, face height, beam angle and brightness that the plan is for, and
  the limit per stand. It explains a minus if it has one.

## Which plan it shows

- **Stands are at least 1.00 m apart, and none carries more than "Lamps per stand".** In a hall with
  places, **each stand is at one of them,** and not all need be used. Any other arrangement counts
  for nothing, whether in a plan, a tab, an offered change or the lamps and stands said to be needed.
- For each number of the company's stands, the page looks for the fewest lamps that cover the stage.
  Of those plans that the lamps and the circuit allow, it shows the one on the most stands, since
  its light is more even. The choice that's set only matters if there's none.
- So **"fewest" means the fewest on that many stands.** Fewer lamps on fewer stands may cover too:
  Yeoville gets 4 lamps on 4 stands, and 3 on 1 stand if only 3 are allowed.
- "Covering it takes N lamps" is the fewest on any number of the company's stands. If more stands
  would let the lamps allowed cover the stage, the page gives the fewest, but doesn't use them.
- "On 2 stands, even 8 lamps wouldn’t cover it" gives the stands owned, or fewer if the places take
  fewer, and the most lamps that those carry, up to 24.
- If the stage isn't covered, but would be with the hall's places cleared, the page says so last.
- If no plan covers, it uses the number of lamps and stands that leaves the least dark under the
  chosen way. A tie goes to more lamps, and then to more stands. One more lamp moves all the others,
  so now and then a lamp is left out, and the page says so. That never counts a lamp that the stands
  have no room for.

### In a hall without places

- The lamps take equal shares of a stretch that's centered on the stage, and each stand faces the
  middle of its lamps' shares. Equal shares of the stage itself are kept if they cover it. Otherwise
  the page tries **every whole centimeter of spacing** (one lamp's share), from nothing until the
  outer shares are centered on the stage's ends, and takes one near equal shares. That's the limit:
  it tries no wider spacing, no unequal shares and nothing off center.
- "Spread evenly" is equal shares of the stage. "Light the middle" takes the spacing that lights
  furthest to both sides of the center.

### In a hall with places

- The page tries **every choice of places** that are a meter apart, and takes those nearest to the
  faces that cover. The plan needn't be symmetrical.
- **A stand goes up even if its lamp adds next to nothing,** since the most stands are preferred.
  With places at 4.50 m and 29.00 m, Yeoville gets a fourth lamp at 29.00 m, though three at 4.50 m
  cover it. Removing that place gives the smaller plan.
- It tries **every way to deal up to 5 lamps** among those stands, or up to 10 between two. It deals
  more in at most three ways: as evenly as can be, nearly so, and by how much of the stage is nearest
  to each stand.
- For each deal it tries equal shares, and a walk from each end of the stage, in which each lamp in
  turn is aimed as far along as still lights the first dark spot. Up to 5 lamps also try crossing to
  the far side. It keeps the aims that light the dimmest face best.
- If none of those covers, it walks again with **the outer lamp aimed at the stage's very end.** The
  last lamp turns as far toward the other end as it can, up to that end. Only one lamp is held at an
  end, and the aims between come from the walk and aren't all tried. Against a scan of four lamps on
  one stand, with the outer two at the ends, it covers all 100 tested halls with 2% more light.
- **Each of those rigs counts if it covers, however narrowly.** With Solo lamp off, a covered plan's
  own least light can be typed as the need, and the stage stays covered. That held in all of
  136,000 generated halls, but it isn't proved: to stay quick, the search gives up on a deal once it
  falls a tenth short, or about a quarter if a beam takes in the whole stage.
- **That's the limit, so a cleverer rig may cover where the page finds none.** Against a scan of two
  lamps' places and of 41 aims for each, it covers at least 9 halls in 10 with 2% more light, and
  all 100 that are tested with a quarter more. In about 1 of 1,000 generated covered plans, a lamp
  that shares a stand could come down.
- "Spread evenly" is equal shares of the stage, from the deal that leaves the least dark. "Light the
  middle" takes the longest unbroken stretch that it finds around the center. Lamps that can't light
  the center point as near to it as they can and still light someone.
- **"Light the middle" may light a stretch that misses the center,** if that leaves less dark.
  Insisting on the center would let one more place or lamp leave more dark. In about 1 of 150
  generated dark halls, it missed a center that could have been lit.

### The solo lamp

- With the switch on and the stage covered, one more lamp hangs on the plan's stand that's nearest
  the center, or on the left of two that are equally near. It's aimed at a face at the center, which
  is half the stage's width, rounded up to a whole centimeter.
- **Switching it on never moves a stand, never moves or turns another lamp, and never gives a face
  less light.** With it off, the plan is just the covering one.
- **It keeps to the lamps owned, the circuit and "Lamps per stand".** If it would break one of those,
  or the stage isn't covered, the switch stays on, no solo lamp goes up, and a line by the switch
  says why. That line names each limit that's in the way.
- **The covering plan keeps no lamp back for the solo.** So Yeoville, as a first visitor sees it,
  gets none: it uses all 4, though 3 on one stand would cover it.
- **If the stand nearest the center is full, the solo lamp goes on no other,** even if one with room
  is just as near on the right.
- The sheet lists it last, as "Solo". The pictures, the graph, every lux figure, Aim, Load and "4
  lamps on 3 stands" include it. From above, "Solo +" is over its stand's numbers. The side
  view's caption calls it the solo lamp, if no other points more nearly at the actor.
- It's no part of covering the stage. The headline, the tabs and the offered changes are as with the
  switch off, and it isn't a lamp to spare.

## What it assumes

- The stands are in one row, at one height. Each lamp is aimed at a face on the actors' line. If
  there are more lamps than stands, they share stands and fan out.
- Brightness is the lumens that leave a lamp. A beam fades like a bell curve, and the beam angle is
  its whole width out to half brightness. Spill beyond that is graphed but never counted.
- The circuit limit is in amps at 230 V, with nothing else plugged in.
- An oval stops at the back wall, so a beam that meets the wall before the floor has none.

The search grows with lamps times stands. A slider step takes 15 to 90 ms with 4 lamps, and up to
about 3.5 s if 24 lamps on 24 stands can't cover the stage. With six places it takes about 35 ms
with 4 lamps, and 0.15 s in the slowest of 60 halls. With 24 it takes about a second in most halls.
If they're faint and allowed 24 to a stand, it can take up to 19 s.

This is a model, and it hasn't been compared with a light meter.

## The rules that it keeps

These are proved for every input, with places or without, in site/src/rules. Each says where its
proof stops.

### Every plan, with the solo lamp or without

- **It never uses more lamps or stands than the company owns, or more power than the entered circuit
  limit allows.**
- **No stand carries more lamps than the limit, and no two stands are under 1.00 m apart.** In a hall
  with places, every stand is at one of them.
- **Each lamp is at the height and distance that were entered,** and points at face height on the
  actors' line. Lamps with one stand number are in one place, and no number is skipped. Where
  across the stage the lamps aim, and where they stand in a hall without places, are only tested.
- **Each stand and each aim is at a whole centimeter,** so the sheet can give the very plan that was
  judged. A plan leaves no room for error: an aim that's 1 cm out can open a gap.
- **Coverage is judged at face height,** from the plan's own lamps, in the middle of each centimeter
  of the actors' line. The formula for the light, and when the stage's front hides a lamp, are only
  tested.
- **Every dark stretch is marked, and nothing else is.** A centimeter is marked just when it gets
  less light than a face needs. The stretches are in order, and none is split in two. No centimeter
  gets less than the least light that the page reports.

### The solo lamp's place in a plan

- **It goes up just when the stage is covered, another lamp is owned, and the circuit and the stand
  nearest the center can carry it.** It's on that stand, or the left of two, and is aimed at the
  center. That the page follows the switch is only tested.
- **It's added last, and no other lamp or stand moves or turns.**

### Choosing a plan, and the advice

These leave the solo lamp aside. **They're proved only among the rigs that the page finds, and how
well it looks is only tested.** So "covered" can be trusted, but "it takes 5 lamps" doesn't mean
that 4 can't do it. Orlando says just that, and yet 4 lamps cover it from the places 0 and 12.
REVIEWS.md has more such cases.

- **The search always ends without a fault,** whether it's for a covering plan, the least dark, or
  the lamps or stands that covering takes. It may be slow, and the browser could still run out of
  memory or stack.
- **With places, a deal is only given up if none of the rigs that are tried for it covers.** When to
  stop trying, and which places and deals are too faint to try at all, are only tested. So is that a
  plan's own least light keeps it covered. The rigs of "Light the middle" aren't among those tried.
- **"Covering it takes N lamps" is enough.** The page covers the stage just when N lamps are owned
  and the circuit carries them, under either choice. N doesn't depend on the lamps owned, their
  watts or the circuit.
- **A covered plan has the fewest lamps for its number of stands.** Lamps only share a stand if no
  plan on more stands covers. Without places, the search for each number of lamps and stands takes
  equal shares if they can be rigged and cover.
- **If no plan covers, it uses the number of lamps and stands that leaves the least dark** under the
  chosen way. A lamp should only be left out if that lights more. What's proved is that the page
  found nothing as good with it, and with places it can miss a much better rig (REVIEWS.md, bug 3).
- **Being allowed another lamp never leaves more of the stage dark,** whether it's borrowed or the
  circuit is stronger.
- **Another stand, a higher "Lamps per stand", or another place in a hall that has some, never leaves
  more dark,** and never raises the lamps that covering is said to take.
- **Brighter lamps, or faces that need less light, never turn a covered stage dark,** and never raise
  the lamps that covering is said to take. But a stage that's already partly dark can get darker.
- "Your lamps would cover it on N stands" gives the fewest on which the page covers it. If there's no
  such number, owning more stands wouldn't get it covered.
- The places are blamed just when the stage isn't covered, and would be with them cleared.
- Each change that's offered does cover the stage. It sets just the distance, the stands' height or
  the beam angle, to the amount offered. Finding those changes is only tested.
- A hall's tab and its plan always agree on whether it's covered.

The numbers in "Leaving out 1 lamp" and "On 2 stands, even 8 lamps wouldn’t cover it" are only tested.

### Changing the halls

- Each setting changes just the measurement that it's named for, and never another hall's own.
  Adding or removing a hall leaves the others as they were.
- A place is added just when it's new and the hall has fewer than six, and changed just when it's
  listed and wouldn't repeat another. Adding, changing or removing one keeps the rest. No setting
  moves a place, and a new hall has none.
- Switching a hall's "Solo lamp" changes no other setting or hall, and a new hall has it off.
- Undoing an offered distance or height leaves the other halls' own measurements alone, keeps the
  same hall open, and does nothing if its hall is gone. That it's given the right hall, and that
  the old amount comes back, are only tested.
- Renaming a hall changes no other, unless the two are alike in name and all else. That the dialog
  renames the hall that it was opened for is only tested.

Which label a field has, and getting a number from typed text or a slider, are only tested.

### Checked on every call

For these three, the code tests its own answer, and it's proved that nothing gets past that check.

- **The solo lamp never gives a face less light,** and so leaves the stage covered. That this check
  never fails is only tested.
- **A beam that never meets the floor gets no oval,** whether it points up or meets the wall first.
  The ovals' shapes are only tested, and so is that a beam which does meet the floor gets one. It
  may not if it only grazes the floor, or runs almost along the stage and lands far to one side.
- **"Light the middle" leaves no gap inside:** any dark runs to an end of the stage. That it lights
  anything, how much, and whether that takes in the center, are only tested.

### Only tested

Everything that's drawn or written on the page is only tested, as are the tilts and turns, the
shadows, dragging, touch, the notices and saving. The tests compare figures and drawings with
answers worked out by hand, and the light, the ovals, the choices of places, the solo lamp and, in
halls without places, the middle and the choice of lamps and stands with separate, plain models on
generated halls. On generated halls they also read back each figure of the rigging sheet, the
graph's curve, and where each dark mark is drawn, and they rig the hall from its sheet alone to see
that it's dark just where it's marked.

    stet prove --thorough
    stet test --thorough --scripts

## The code

- site/src/rules has the arithmetic, with no state or views. Start at plan.stet. In a hall with
  places, placed.stet searches, with dealing.stet to share the lamps out and aiming.stet to aim them.
  solo.stet places the solo lamp, which `Plan.with_solo` adds to a finished plan.
- site/src/state.stet has what the page knows, and words.stet has how it's put to the reader.
- site/src/views has a file for each picture and panel. finger.stet tells a slide from a scroll, and
  refusals.stet shows a notice for a refusal that's out of sight.
- site/src/read_back.tests compares a whole page with its plan.

The page uses Stet's look, icons, tabs, dialog, toasts, tooltips and data table. It leaves out
extra/zoomable, since a drag in a picture moves the actor or the lamp, and each picture already fits
the whole hall. It leaves out extra/undo, since only removing a hall and taking an offered change
lose much, and their toasts have Undo. The places are a few rows of the form, and not
extra/data_table or the combobox's chips, since each is a number to edit in place. Hidden halls are
reached by arrows and not a menu, since a menu of 50 would have to be scrolled too. The form on a
phone isn't a dialog's sheet, since that's modal and the pictures have to scroll behind it.
