# Reviews

## 2027-01-09, at ec2b0b2

**What I tried.** I checked 24,000 generated halls, with places and without, against a separate model
of the light, the limits, the dark marks and the solo lamp's place, and 20,000 beams' ovals against
the cone's own edge. All agreed. I also raised the brightness step by step, typed a plan's least
light back in as the need, and gave a plan its own stands as places. In Chromium I tried the solo
lamp against each limit, the print layout with 24 lamps, odd typed numbers, two windows, repeated
Remove and Undo, a save cut short, a phone's screen and the slowest halls. I found no panic, no
plan over an entered limit and no unmarked dark.

Each case below was seen on the built page, and starts from the samples as a first visitor sees them.

### Bugs, worst first

1. **On a phone, scrolling the form overwrites a measurement, even the circuit limit.**
   - Input: at 390 × 800 with touch, open Melville, and press "Change measurements". Swipe straight
     up, starting on the Circuit limit slider's track, three quarters of the way along.
   - Right: the form scrolls, and the limit stays at the 10 A that was entered.
   - Seen: the form scrolls, and the limit is saved as 47 A. The field goes out of sight, with no
     notice or Undo. With Lamps owned 6 and Stage width 11, "1.04 m of the stage stays dark" becomes
     "5 lamps cover the stage", which is 2,500 W on a 2,300 W circuit.
   - Sliders fill about half of that form. This was Chromium's emulated touch, not a real phone, and
     a bare slider does the same there.

2. **With places, a rig that only just covers the stage is thrown away, and far more is left dark.**
   - Input: Melville, with Stage width 2.1, Lamps owned 1, the place 1.05 and Brightness 2300.
   - Right: "1 lamp covers the stage", at 1.05 m and straight ahead. With the place removed, the page
     shows that very rig, and says that every face gets at least 150 lux. README.md says that equal
     shares are tried, and that a lamp is only left out if that leaves less dark.
   - Seen: "The whole stage is dark. Covering it takes 2 lamps, but you own only 1. Leaving out 1 lamp
     lights more of it. Your lamps would cover it if the stands could go anywhere." The sheet is
     empty, and the two choices and the offered changes are gone. At 2200 lm only 0.08 m is dark.
   - Also: Orlando, with Stage width 5, Lamps owned 2 and the place 2.5, is covered with "at least 262
     lux". Set "Light a face needs" to 262, and a lamp comes down and 2.68 m is dark. At 263, 0.02 m is.
   - Also: Yeoville, with Stage width 7.2, Lamps owned 3 and the places 0 and 7.2, has 0.05 m dark at
     3600 lm, 1.28 m at 3700 and none at 3800.
   - It's rare by chance. But typing a plan's own least light as the need lost the cover in 49 of
     1,434 halls with places.

3. **With places, "Light the middle" lights less with brighter lamps, and wrongly says that leaving
   one out helps.**
   - Input: Orlando, with the place −2, "Light the middle", and Brightness 1300 and then 1400.
   - Right: at 1300 it aims all 4 lamps at 4.50 m, and lights 1.81–4.33 m. At 1400 that same rig
     lights 1.81–4.57 m, with no gap, so the plan should do at least as well.
   - Seen: at 1400 it keeps that aim, takes a lamp down, and lights only 1.98–3.49 m, which is shorter
     and further from the center. It says "Leaving out 1 lamp lights more of it."
   - Another 500 lm left more dark in 48 of 13,399 generated dark halls, by up to 1.61 m. All 48 had
     places and this choice.

4. **Aim says "fanned out" when every lamp points straight ahead.**
   - Input: Yeoville, with Stands owned 1, Brightness 800 and "Light the middle".
   - Right: "straight ahead", as the sheet says of all four lamps, which are at 4.50 m and aimed at
     4.50 m. The solo ticket's case 5 asks the same of two lamps on one stand.
   - Seen: "14° down, fanned out, at the faces".

### For the owner to decide

The claims and README.md allow each of these.

1. **Should a hall without places try stands at the ends?** Orlando, untouched, says "1.42 m of the
   stage stays dark. Covering it takes 5 lamps, but you own only 4." Add the places 0 and 12, and the
   same 4 lamps cover it with at least 246 lux. So the company may borrow a lamp that it doesn't
   need, and the page gives no hint. Of 3,709 generated halls that were covered from places, 413 went
   dark with the places cleared. The other way round is rarer: 33 of 2,892 covered halls went dark
   when their own stands were listed as places, and the page then blames the places.
2. **Should beams overlap a little?** Yeoville with the place 4.5 has beams that meet edge to edge, at
   3.06 m and 5.94 m. By my model, aiming the outer two 1 cm wide opens two gaps. With aims 1 cm out,
   140 of 549 covered halls with places had a dark spot, and 23 of 454 without.
3. **Should a lamp that adds next to nothing give way to the solo?** Yeoville with the places 4.5 and
   29 puts its fourth lamp at 29 m, though three cover it, and then has none left for the solo. This
   goes with README.md's first open question.
4. **Should a space inside a length be refused?** "3, 6" in New place, meant as two places, is taken
   as 3.60 m, and "1 8" as 18.00 m, with no complaint.
5. **Should it say when the saved tour can't be read?** With the saved text cut short by hand, it shows
   the samples with no notice. A copy is kept, but the page can't get it back.
6. **Is 12 s a step too slow for the largest rig?** Each slider step took that long with 24 lamps of
   100 W, 90° and 2994 lm, 24 stands, 24 to a stand, 63 A, a 24 m stage, stands 2.6 m high and 0.5 m
   away, actors 1.5 m back, and the places −1, 14, 17, 20, 25 and 29. README.md gave 5 to 7 s at worst.
