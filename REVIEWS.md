# Reviews

Bugs 1, 2, 5, 6 and 7 below have since been fixed.

## 2027-01-09, at ec2b0b2

**What I tried.** I checked 24,000 generated halls, with places and without, against a separate model
of the light, the limits, the dark marks and the solo lamp's place, and 20,000 beams' ovals against
the cone's own edge. All agreed. I also raised the brightness step by step, typed a plan's least
light back in as the need, and gave a plan its own stands as places. In Chromium I tried the solo
lamp against each limit, the print layout with 24 lamps, odd typed numbers, two windows, repeated
Remove and Undo, a save cut short, a phone's screen and the slowest halls. I found no panic, no
plan over an entered limit and no unmarked dark.

Each case below was seen on the built page, and starts from the samples as a first visitor sees them.

### Bugs, worst first

1. **On a phone, scrolling the form overwrites a measurement, even the circuit limit.**
   - Input: at 390 × 800 with touch, open Melville, and press "Change measurements". Swipe straight
     up, starting on the Circuit limit slider's track, three quarters of the way along.
   - Right: the form scrolls, and the limit stays at the 10 A that was entered.
   - Seen: the form scrolls, and the limit is saved as 47 A. The field goes out of sight, with no
     notice or Undo. With Lamps owned 6 and Stage width 11, "1.04 m of the stage stays dark" becomes
     "5 lamps cover the stage", which is 2,500 W on a 2,300 W circuit.
   - Sliders fill about half of that form. This was Chromium's emulated touch, not a real phone, and
     a bare slider does the same there.

2. **With places, a rig that only just covers the stage is thrown away, and far more is left dark.**
   - Input: Melville, with Stage width 2.1, Lamps owned 1, the place 1.05 and Brightness 2300.
   - Right: "1 lamp covers the stage", at 1.05 m and straight ahead. With the place removed, the page
     shows that very rig, and says that every face gets at least 150 lux. README.md says that equal
     shares are tried, and that a lamp is only left out if that leaves less dark.
   - Seen: "The whole stage is dark. Covering it takes 2 lamps, but you own only 1. Leaving out 1 lamp
     lights more of it. Your lamps would cover it if the stands could go anywhere." The sheet is
     empty, and the two choices and the offered changes are gone. At 2200 lm only 0.08 m is dark.
   - Also: Orlando, with Stage width 5, Lamps owned 2 and the place 2.5, is covered with "at least 262
     lux". Set "Light a face needs" to 262, and a lamp comes down and 2.68 m is dark. At 263, 0.02 m is.
   - Also: Yeoville, with Stage width 7.2, Lamps owned 3 and the places 0 and 7.2, has 0.05 m dark at
     3600 lm, 1.28 m at 3700 and none at 3800.
   - It's rare by chance. But typing a plan's own least light as the need lost the cover in 49 of
     1,434 halls with places.

3. **With places, "Light the middle" lights less with brighter lamps, and wrongly says that leaving
   one out helps.**
   - Input: Orlando, with the place −2, "Light the middle", and Brightness 1300 and then 1400.
   - Right: at 1300 it aims all 4 lamps at 4.50 m, and lights 1.81–4.33 m. At 1400 that same rig
     lights 1.81–4.57 m, with no gap, so the plan should do at least as well.
   - Seen: at 1400 it keeps that aim, takes a lamp down, and lights only 1.98–3.49 m, which is shorter
     and further from the center. It says "Leaving out 1 lamp lights more of it."
   - Another 500 lm left more dark in 48 of 13,399 generated dark halls, by up to 1.61 m. All 48 had
     places and this choice.

4. **Aim says "fanned out" when every lamp points straight ahead.**
   - Input: Yeoville, with Stands owned 1, Brightness 800 and "Light the middle".
   - Right: "straight ahead", as the sheet says of all four lamps, which are at 4.50 m and aimed at
     4.50 m. The solo ticket's case 5 asks the same of two lamps on one stand.
   - Seen: "14° down, fanned out, at the faces".

### For the owner to decide

The claims and README.md allow each of these.

1. **Should a hall without places try stands at the ends?** Orlando, untouched, says "1.42 m of the
   stage stays dark. Covering it takes 5 lamps, but you own only 4." Add the places 0 and 12, and the
   same 4 lamps cover it with at least 246 lux. So the company may borrow a lamp that it doesn't
   need, and the page gives no hint. Of 3,709 generated halls that were covered from places, 413 went
   dark with the places cleared. The other way round is rarer: 33 of 2,892 covered halls went dark
   when their own stands were listed as places, and the page then blames the places.
2. **Should beams overlap a little?** Yeoville with the place 4.5 has beams that meet edge to edge, at
   3.06 m and 5.94 m. By my model, aiming the outer two 1 cm wide opens two gaps. With aims 1 cm out,
   140 of 549 covered halls with places had a dark spot, and 23 of 454 without.
3. **Should a lamp that adds next to nothing give way to the solo?** Yeoville with the places 4.5 and
   29 puts its fourth lamp at 29 m, though three cover it, and then has none left for the solo. This
   goes with README.md's first open question.
4. **Should a space inside a length be refused?** "3, 6" in New place, meant as two places, is taken
   as 3.60 m, and "1 8" as 18.00 m, with no complaint.
5. **Should it say when the saved tour can't be read?** With the saved text cut short by hand, it shows
   the samples with no notice. A copy is kept, but the page can't get it back.
6. **Is 12 s a step too slow for the largest rig?** Each slider step took that long with 24 lamps of
   100 W, 90° and 2994 lm, 24 stands, 24 to a stand, 63 A, a 24 m stage, stands 2.6 m high and 0.5 m
   away, actors 1.5 m back, and the places −1, 14, 17, 20, 25 and 29. README.md gave 5 to 7 s at worst.

## 2027-01-09, a second look, at d57a5f6

The code is as it was for the review above. The numbers carry on from that one's.

**What I tried.** I put 18,729 generated halls through the built page in Chromium, nearly half of them
drawn with measurements at their limits, and with up to 8 lamps and 4 places. I checked the sheet's
tilts and turns, the tabs' marks and a sample of the offered changes. In dark halls without places,
a separate scan of every spacing found no cover that the page had missed, and no middle more than
4 cm wider. There was no panic or broken picture. With a mouse and with touch, I then tried numbers
left half entered, double clicks, drags, A4 printouts and a tour of 50 halls, where a slider step
took at most 0.3 s. The bugs are all in the form and the tabs.

Each case below was seen on the built page, and starts from the samples as a first visitor sees them.
Touch was Chromium's emulation at 390 × 800, not a real phone.

### Bugs, worst first

5. **With touch, a number that was typed earlier overwrites the slider's, so Print gives another plan
   than the one shown.**
   - Input: open Orlando, and press "Change measurements". Type 3 in "Distance to the stage", without
     Enter. Drag that field's slider to 4.0 m, and the page says "4 lamps cover the stage". Tap Print.
   - Right: the field follows the slider to 4.0, as it does if Enter was pressed. The sheet is for the
     covered plan at 4.00 m, since that was the last thing entered.
   - Seen: the field still says 3 beside the plan for 4.00 m. The tap then saves 3.00 m, and the sheet
     that goes to print has that distance, at which 0.76 m stays dark. There's no notice. "Hide
     measurements" loses the 4.0 m in the same way.

6. **A circuit limit can be refused with no message in sight, and the plan then overloads it.**
   - Input: in Yeoville, type 7.5 in "Circuit limit", and click Orlando's tab without pressing Enter.
     Go back to Yeoville. Or, with touch, type 7,5 there and tap "Hide measurements".
   - Right: the student sees "“7.5” wasn’t used", as after Enter. A 7 there counts when it's left in
     the same way, and gives 3 lamps and 1,500 W.
   - Seen: no message shows, either then or back in Yeoville. With touch it's inside the closed form.
     The limit stays at 16 A, and the page says "4 lamps cover the stage". That's 2,000 W, where
     7.5 A carries 1,725 W. "6A" is lost in the same way.

7. **From five halls on, a mouse can't reach them all, and nothing shows that more are there.**
   - Input: in a window of 1366 × 768, add "Alexandra hall" and "Diepkloof library". Try to open
     Yeoville by clicking tabs, dragging them or turning the wheel.
   - Right: every saved hall can be found and opened. The company plays in a new one each week.
   - Seen: the row starts cleanly at Orlando, with no scroll bar, arrow or fade, so Yeoville looks
     deleted. None of the three brings it back. The arrow keys and a sideways scroll do reach hidden
     halls, but the page doesn't say so.
   - A reload shows Yeoville again, but doesn't help going right: with "Hillbrow theater" added too,
     clicking from Yeoville gets no further than Diepkloof. At 1920 wide it began with the eighth hall.

8. **A double click on a place's × removes the next place too, with no Undo.**
   - Input: Orlando, with the places 6, 0 and 12. Double-click the × of place 1.
   - Right: 6 goes, and 0 and 12 stay, which cover the stage. Or else the second can be got back.
   - Seen: only 12 is left, "4.82 m of the stage stays dark", and there's no notice. A double tap does
     the same. On a phone it also removes two halls with "Remove this hall", but each has its Undo.

9. **The first click on Print can do nothing.**
   - Input: in Yeoville at 1366 × 768, type 14 in "Stage width", and click Print without Enter.
   - Right: it prints the plan for 14 m, as it does for 8 m.
   - Seen: the width is saved, and nothing prints.

### For the owner to decide

7. **Should "Light the middle" give up the center for a few centimeters?** README.md allows it. Take
   Orlando with Lamps owned 1, the place 6 and that choice: it lights 4.84–7.16 m, with 797 lux at the
   center. Add the place −2, and it lights 1.81–4.20 m, which is just 7 cm more, and the center is
   too dim at 79 lux. In 8 of 2,789 generated dark halls with places, it missed a center that my
   model could light.
8. **Should a nudge of the lamp's ring round both typed measurements?** Type a distance of 4.25 and a
   height of 3.34, and press the ring in the side view, with the mouse slipping 1 px up. They're saved
   as 4.30 and 3.40, with no Undo, though the distance wasn't dragged at all.
