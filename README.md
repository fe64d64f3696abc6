# Pools of Stage Light

A stage lighting calculator for a company that takes the same few lamps to a different hall each
week. It works out how many lamps cover the stage, where they stand and how they're aimed. It draws
the result from the audience, from above and from the side, and graphs the light on the actors' faces.

    stet run --watch    # serves it at http://127.0.0.1:8080
    stet release        # writes the site to site/dist

It has no server. It's written in Stet, whose pages are experimental, and it has only been tried in
Chromium. Stet needs Node 22.15 or later.

## Open questions

In the examples the stage is 0.5 m high, and the actors are 1.5 m from its front edge. The figures
come from random halls of ordinary sizes.

1. **Should the page try more spacings, at the cost of slower sliders?** It tries only a few, and
   what it misses can look like a contradiction. It errs toward more lamps and more dark.
   - Brighter lamps can do worse. Take a stage 8.2 m wide, 3 stands 4.3 m high and 4.3 m away, and
     2 lamps of 49°, with 90 lux needed. At 4,700 lm they cover it, but at 4,800 lm it "takes 3
     lamps". That happens in about 1 in 1,000 of the halls that it can't cover.
   - In about 1 in 70 of those halls, the same lamps at another spacing would cover the stage.
   - In about 1 in 8, another spacing would light a middle that's over 0.5 m wider, and at worst
     about 2 m wider.
2. **How close can two stands be, and how many lamps can one hold?** There's no limit now, so
   "Light the middle" can ask for stands 3 cm apart, and a plan can put all 24 lamps on one. Trying
   more spacings would give more such plans, so this needs an answer first.
3. **Should a covered plan leave room for error?** Beams may only just touch, and a face may get
   only just enough. Rigged to the sheet's whole centimeters, about 1 covered plan in 90 has a dark
   stretch after all.
4. **Should the page say when more stands would help?** It only counts the stands that are owned. On
   a stage 13.5 m wide, with one stand 3 m high and 2 m away and lamps of 60° and 4,500 lm, it says
   "Even 24 lamps wouldn’t cover it from here". Four lamps on four stands do.
5. **Should the beam angle belong to each hall?** An offered change such as "45° beams" sets it for
   every hall, with no Undo, and the printout doesn't say which angle its plan needs.
6. **Should a lamp go up just to fill a stand?** Of the plans that cover, the page takes the one on
   the most stands. It counts only plans with no lamp to spare, so Melville gets 3 lamps on 3
   stands, though 4 on 4 would cover it too. Otherwise even the smallest stage would get a lamp on
   every stand.

## Using it

- Type or slide the measurements. The lamps and the cast are the same in every hall, and the rest
  belongs to the hall whose tab is open. It's all saved in the browser, and every window shows the
  same hall. The first three halls are made up.
- Drag the actor across the stage to see the shadows and the light on the face. Drag the lamp in the
  side view to change the stands' height and distance.
- If some of the stage stays dark, either spread the lamps evenly or light the middle without a gap.
  The page also offers a distance, a height or a beam angle that would cover it, if it finds one.
- Print the rigging sheet, and take it to the hall.

## Which plan it shows

- For each number of the company's stands, the page looks for the fewest lamps that cover the stage,
  spread evenly or lighting the middle. Of those plans that the lamps and the circuit allow, it
  shows the one on the most stands, since its light is more even. The choice that's set only
  matters if there's none.
- So **"fewest" means the fewest on that many stands.** Fewer lamps on fewer stands may cover too:
  Yeoville gets 4 lamps on 4 stands, and 3 on 1 stand if only 3 are allowed.
- "Covering it takes N lamps" is the fewest on any number of the company's stands.
- If no plan covers, it uses the number of lamps and stands that leaves the least dark under the
  chosen way. A tie goes to more lamps, and then to more stands. One more lamp moves all the others,
  so now and then a lamp is left out, and the page says so.

## What it assumes

- The stands are in one row, at one height. Each lamp is aimed at a face on the actors' line. If
  there are more lamps than stands, they share stands and fan out.
- Brightness is the lumens that leave a lamp. A beam fades like a bell curve, and the beam angle is
  its whole width out to half brightness. Spill beyond that is graphed but never counted.
- The circuit limit is in amps at 230 V, with nothing else plugged in.
- An oval stops at the back wall, so a beam that meets the wall before the floor has none.

The search grows with lamps times stands. A slider step takes 15 to 45 ms with 4 of each, and about
a second and a half if 24 of each can't cover the stage.

This is a model, and it hasn't been compared with a light meter.

## The rules that it keeps

These are proved for every input, in site/src/rules. Each says where its proof stops.

- **A plan never uses more lamps or stands than the company owns, or more power than the circuit
  allows.**
- **Each lamp is at the height and distance that were entered,** and points at face height on the
  actors' line. Lamps with one stand number are in one place, and no number is skipped. The places
  across the stage, of the stands and of the aims, are only tested.
- **Coverage is judged at face height.** A plan has a reading in the middle of each centimeter from
  one end of the stage to the other, taken from its own lamps, on the actors' line and at the height
  of the faces. The formula for the light, and when the stage's front hides a lamp, are only tested.
- **Every dark stretch is marked, and nothing else is.** A centimeter is in a dark stretch exactly
  when its reading is less than a face needs. The stretches are in order, and none is split in two.
  No reading is under the least light that the page reports.
- **The stage is covered just when the lamps that it's said to take are allowed,** whichever choice
  is set, and it's never covered with fewer. The number said doesn't depend on the lamps owned,
  their watts or the circuit. So borrowing up to that many, on a circuit that carries them, covers it.
- **A covered plan has no lamp to spare on its stands,** and its lamps only share a stand if no plan
  on more stands covers. That's among the arrangements that the page tries: equal shares of the
  stage, four wider spreads and lighting the middle. A cleverer rig might need fewer, and finding
  the spreads and the middle is only tested.
- If no plan covers, no other number of the lamps allowed or of the company's stands would leave
  less dark under the chosen way. A lamp is only left out if putting it up would leave more dark.
- **Being allowed another lamp never leaves more of the stage dark,** whether it's borrowed or the
  circuit is stronger. That isn't so for brighter lamps, as the first open question shows.
- **Owning another stand never leaves more of the stage dark,** and never raises the number of lamps
  that covering it is said to take.
- Each change that's offered does cover the stage. It sets just the distance, the stands' height or
  the beam angle, to the amount offered. Finding those changes is only tested.
- The shorter search that marks a hall's tab always agrees with the hall's plan.
- Each setting reads and sets the measurement that it's named for, and changes no other. Setting one
  never touches another hall's own measurements, and nor does adding or removing a hall. Which label
  a field has, and turning typed text into a number, are only tested.
- Renaming a hall changes no hall with another name or other measurements. That the dialog asks for
  the hall that it was opened for is only tested.

These two are checked on every call. The code tests its own answer, and it's proved that nothing gets
past that check.

- **A beam that never meets the floor gets no oval,** whether it points up or meets the wall first.
  A lamp only gets one if some point of the floor is inside a beam of the angle that was entered.
  The ovals' shapes are only tested, and so is that a beam which does meet the floor gets one. It
  may not if it only grazes the floor, by under a thousandth of its angle, or runs almost along
  the stage and lands far to one side.
- **Lighting the middle leaves no gap inside.** A middle is only used if it's dark just at the ends
  of the stage, and otherwise the lamps are spread evenly. That one is found, and how wide it is,
  are only tested. It's often not the widest that the lamps could light.

Everything that's drawn or written on the page is only tested, as are the tilts and turns, the
shadows, dragging and saving. The tests compare figures and drawings with answers worked out by hand,
and the light, the ovals, the middle and the choice of lamps and stands with separate, plain models
on generated halls. On generated halls they also read back each figure of the rigging sheet, the
graph's curve, and where each dark mark is drawn.

    stet prove --thorough
    stet test --thorough --scripts

## The code

- site/src/rules has the arithmetic, with no state or views. Start at plan.stet.
- site/src/state.stet has what the page knows, and words.stet has how it's put to the reader.
- site/src/views has a file for each picture and panel.
- site/src/read_back.tests compares a whole page with its plan.

The page uses Stet's look, icons, tabs, dialog, toasts, tooltips and data table. It leaves out
extra/zoomable, since a drag in a picture moves the actor or the lamp, and each picture already fits
the whole hall. It leaves out extra/undo, since removing a hall is the only step that loses much, and
its toast has Undo. The form on a phone isn't a dialog's sheet, since that's modal and the pictures
have to scroll behind it.
