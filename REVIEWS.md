# Reviews

## 9 January 2027, at c5fc069

I read the rules, state and views, and drove the built page in Chromium with real keys and clicks.
I compared the corrections' table and CSV with a separate model in exact fractions on 300 plans, at
every step. I also tried odd text in the figures and surveys, three languages, far time zones, widths
from 320 to 1920 px, drags onto cast floors, a double click on Delete, a replay pressed twice, two
tabs, full storage, a saved plan cut short, and replacing a plan and undoing that. With 100 floors, 60
clips and 100 surveys, an edit took about 0.2 s. No plan left a floor still to cast outside the
tolerance, and the table and the CSV always agreed.

"The small tower" is the one in TICKET.md's cases.

### Bugs, worst first

**1. In a German browser, a load of `3.000` is saved as 3 kN, with no warning.**

- Input: set the browser's language to de-DE. In the office tower, type `3.000` as the west floor
  load, which is how its 3000 kN is written there, and press Enter.
- Right: 3000, or a refusal. README.md refuses 20,000 "since it could be two numbers", and so could
  this. Before the last ticket (164cee6), a German browser refused `3.500` with "That could be two
  numbers. Write 3500 or 3.5."
- Seen: the field becomes 3, and the plan is saved with no message. Floors 21–30 are then to be cast
  +24 on the west instead of +60, "still out 2.9", against a tolerance of 6. `3.500` becomes 4.

**2. Readings hides the millimetres of every level from 100 m up.**

- Input: open the office tower, and choose Readings and then Level, in a window 1366, 1440 or 1920 px
  wide, or on a phone of 360 or 375 px. It's right at 390 and 412 px.
- Right: floor 28 reads 100.7802, 100.7896 and 100.7701. The spec has the page give the expected
  readings, and README.md gives them to a tenth of a millimetre.
- Seen: "100.78…", "100.78…" and "100.77…", so west and core look alike though they're 9.4 mm apart.
  Floors 28 to 37 are all cut short. At 360 px, the supertall's floor 75 shows "299.9…" three times.

**3. An exact half can go down.**

- Input: in the small tower, delete the cladding and pour six floors. Give the west a stiffness of 36
  and a floor load of 32500. Set the tolerance and the step to 5.
- Right: floor 3's west is +35. Its three storeys each take three more floors, so it settles
  9 × 32,500 kN × 4 m ÷ (36 GPa × 1 m²), which is exactly 32.5 mm, as Readings shows. The ticket and
  README.md say that halves go up.
- Seen: +30. With a tolerance and a step of 1, it's +32 and not +33. The floor is still within the
  tolerance. Eight of my 150 plans with round figures and no creep or shrinkage differed from the exact
  model, and none of the other 150 did.

**4. A pause's label is cut up by the next pause.**

- Input: in the office tower at 1440 px, set the survey day to 25 January 2028, and add a pause.
- Right: "28 days" and "14 days", each whole or not at all. README.md says that a clip that's too short
  for its label has none.
- Seen: the new clip covers the middle of "28 days", leaving a "2", and the rest is printed over
  "14 days".

### For the owner to decide

README.md names or allows each of these, but they could hurt a user.

- **A floor that's already cast can deny the crew its step.** In the small tower at a tolerance of 7,
  cast two floors and choose a step of 10. Floors 3 and 4 would be only 4.0 and 3.0 out in steps of
  10, but the page gives steps of 5, for the sake of floor 2, which is already concrete.
- **An edit elsewhere can change the step unseen.** In the small tower at a tolerance of 8 and a step
  of 10, change the east floor load to 38000. The step becomes 5, and only the Corrections tab says
  so. The CSV then has 10/5/15, which 10 mm packers can't make, and nothing in it says why.
- **An earlier release erases the site's records.** I saved two cast floors, three surveys and a step
  of 5, and changed the tolerance in a build of b1d1553. Today's page then opened with nothing cast and
  a step of 1, and gave no warning.
- **A decimal comma can pass for a separator in a survey.** The line `1⇥2,5⇥3`, with tabs, lacks a
  column, but it's taken as west 2, core 5 and east 3. With all its columns it's refused.
- **A figure is rounded without a word.** A shrinkage of `0.0003`, which is 0.3 mm per m written as a
  strain, is saved as 0. On the office tower's west, that takes floors 21–30 from +60 to +46.

## 9 January 2027, a second look, at e886aff

I looked where the review above didn't, in the built page in Chromium, with an English browser. I
tried scrolling by touch, typing dates slowly, odd entries in the tolerance and a clip's fields, short
windows, print styles, sorting the tables, overtyping heights in a sorted table, Ctrl+Z in a field, 20
odd survey lines, and a tab that was frozen or brought back by Back after another had edited the plan.

I also compared the pour dates, the readings' CSV and the surveys' percentages with a separate model
on 120 plans, half of them with figures near their limits and up to 60 clips. All the dates and all
38,352 readings agreed. The percentages agreed too, but for the last digit of three over 20,000%.

The code hasn't changed since the review above, so its bugs are still open.

### Bugs, worst first

**1. A short pause while typing a clip's Start reorders the clips, and changes the corrections.**

- Input: in the office tower, click the clip "Floors 27–40" and set Days a floor to 21. In Start, which
  shows 11/16/2027, type `03`, wait a second, type `012028` and press Enter.
- Right: what the same keys give with no pause. The clip starts on 1 March 2028 and still pours floors
  27–40. Floors 7–26 end on 5 November 2027 as before, and floor 20 gets 58/29/82. The clip was only
  moved later, and README.md puts it ahead just of those "drawn from its new start or later".
- Seen: the clip now pours floors 7–20, and the 20-floor clip that was ahead of it waits until
  20 December 2028. The tower tops out on 28 May 2029, over five months late, and floor 20 gets
  41/20/61. There's no message, and it's still so after a reload.
- The same pause lets part of a refused date through. In the office tower's Level by, type `0615`, wait
  a second, type `2060`, press Enter and click elsewhere. The year is refused, but the target is now
  15 June 2030, which nobody asked for. With no pause it stays 1 March 2030.

**2. On a phone, scrolling the page changes the survey day, so a survey goes under the wrong date.**

- Input: at 390 × 844 with touch, cast 26 of the office tower's floors, choose Surveys, and set the
  survey day to 15 November 2027. Swipe straight up to scroll to the survey's box, beginning on the
  floor's chart under the lanes, 300 px from the left. Add the line `20, 30, 15, 40`. That chart lies
  between the date and the box.
- Right: the page scrolls, and the day stays. The survey is of 15 November 2027, with floor 20's east
  expected at 65.3 and settling at 285% of the forecast.
- Seen: the page scrolls, and the day jumps to 2 July 2028. The survey is saved under that date, with
  the east expected at 21.6 and settling at 68%, so too fast reads as too slow. The heading does show
  the new date, but nothing says that it changed.

**3. A tolerance typed as `2,5` is saved as 25 mm, with no warning.**

- Input: in the office tower, type `2,5` as the tolerance, key by key, and press Enter.
- Right: a refusal, as `1.5` gets: "Tolerance has to be a whole number from 1 to 25." The page takes a
  decimal comma in Figures, so a surveyor who writes one will write it here too.
- Seen: the field shows 25, and that's the tolerance. Floors 12–23 then share 51/25/72 and are up to
  12.4 mm out, five times what was asked for. `1,5` becomes 15, and `2,5` in a clip's Days a floor
  becomes 25 days.

**4. In a laptop's window, the exaggeration slider can be pushed out of sight.**

- Input: at 1366 × 657 or 1440 × 780, cast 26 of the office tower's floors, set the tolerance to 2, and
  choose Corrected.
- Right: the slider stays in view, or can be scrolled to, as it is before those steps.
- Seen: the summary gains a second verdict, and the slider is wholly hidden below the picture's edge.
  The wheel doesn't bring it back. It's right at 1536 × 730 and 1440 × 900.

### For the owner to decide

- **Starting a waiting clip a day later can bring its work six months earlier.** In the office tower,
  give the first clip 20 floors. Change the third clip's Start from 16 to 17 November 2027. It jumps
  ahead of the second, and begins on 6 December 2027 instead of 11 June 2028. Typing the 16th again
  doesn't put it back, though Undo is there. README.md's rule for a moved clip allows this.
- **Holding an arrow key can use up Undo, and so lose a replaced plan.** Each repeat is one of the 200
  changes. I cast 26 floors, started from another example, and held the right arrow on the flag for 210
  days. Undo could no longer reach my plan, though the dialog had said that it could until a reload.
- **On a phone, a swipe to scroll that begins on a clip moves it.** At 390 px, a swipe 250 px up and
  12 px across on the office tower's east cladding didn't scroll. It saved that clip 30 days later.
- **A clip's length is cut to its limit without a word.** A pause typed as 400 days is saved as 365, and
  one of 0 as 1. Days a floor and the tolerance refuse such an entry, and give their range.
