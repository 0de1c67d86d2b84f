# Reviews

## 9 January 2027, at c5fc069

I read the rules, state and views, and drove the built page in Chromium with real keys and clicks.
I compared the corrections' table and CSV with a separate model in exact fractions on 300 plans, at
every step. I also tried odd text in the figures and surveys, three languages, far time zones, widths
from 320 to 1920 px, drags onto cast floors, a double click on Delete, a replay pressed twice, two
tabs, full storage, a saved plan cut short, and replacing a plan and undoing that. With 100 floors, 60
clips and 100 surveys, an edit took about 0.2 s. No plan left a floor still to cast outside the
tolerance, and the table and the CSV always agreed.

"The small tower" is the one in TICKET.md's cases.

### Bugs, worst first

**1. In a German browser, a load of `3.000` is saved as 3 kN, with no warning.**

- Input: set the browser's language to de-DE. In the office tower, type `3.000` as the west floor
  load, which is how its 3000 kN is written there, and press Enter.
- Right: 3000, or a refusal. README.md refuses 20,000 "since it could be two numbers", and so could
  this. Before the last ticket (164cee6), a German browser refused `3.500` with "That could be two
  numbers. Write 3500 or 3.5."
- Seen: the field becomes 3, and the plan is saved with no message. Floors 21–30 are then to be cast
  +24 on the west instead of +60, "still out 2.9", against a tolerance of 6. `3.500` becomes 4.

**2. Readings hides the millimetres of every level from 100 m up.**

- Input: open the office tower, and choose Readings and then Level, in a window 1366, 1440 or 1920 px
  wide, or on a phone of 360 or 375 px. It's right at 390 and 412 px.
- Right: floor 28 reads 100.7802, 100.7896 and 100.7701. The spec has the page give the expected
  readings, and README.md gives them to a tenth of a millimetre.
- Seen: "100.78…", "100.78…" and "100.77…", so west and core look alike though they're 9.4 mm apart.
  Floors 28 to 37 are all cut short. At 360 px, the supertall's floor 75 shows "299.9…" three times.

**3. An exact half can go down.**

- Input: in the small tower, delete the cladding and pour six floors. Give the west a stiffness of 36
  and a floor load of 32500. Set the tolerance and the step to 5.
- Right: floor 3's west is +35. Its three storeys each take three more floors, so it settles
  9 × 32,500 kN × 4 m ÷ (36 GPa × 1 m²), which is exactly 32.5 mm, as Readings shows. The ticket and
  README.md say that halves go up.
- Seen: +30. With a tolerance and a step of 1, it's +32 and not +33. The floor is still within the
  tolerance. Eight of my 150 plans with round figures and no creep or shrinkage differed from the exact
  model, and none of the other 150 did.

**4. A pause's label is cut up by the next pause.**

- Input: in the office tower at 1440 px, set the survey day to 25 January 2028, and add a pause.
- Right: "28 days" and "14 days", each whole or not at all. README.md says that a clip that's too short
  for its label has none.
- Seen: the new clip covers the middle of "28 days", leaving a "2", and the rest is printed over
  "14 days".

### For the owner to decide

README.md names or allows each of these, but they could hurt a user.

- **A floor that's already cast can deny the crew its step.** In the small tower at a tolerance of 7,
  cast two floors and choose a step of 10. Floors 3 and 4 would be only 4.0 and 3.0 out in steps of
  10, but the page gives steps of 5, for the sake of floor 2, which is already concrete.
- **An edit elsewhere can change the step unseen.** In the small tower at a tolerance of 8 and a step
  of 10, change the east floor load to 38000. The step becomes 5, and only the Corrections tab says
  so. The CSV then has 10/5/15, which 10 mm packers can't make, and nothing in it says why.
- **An earlier release erases the site's records.** I saved two cast floors, three surveys and a step
  of 5, and changed the tolerance in a build of b1d1553. Today's page then opened with nothing cast and
  a step of 1, and gave no warning.
- **A decimal comma can pass for a separator in a survey.** The line `1⇥2,5⇥3`, with tabs, lacks a
  column, but it's taken as west 2, core 5 and east 3. With all its columns it's refused.
- **A figure is rounded without a word.** A shrinkage of `0.0003`, which is 0.3 mm per m written as a
  strain, is saved as 0. On the office tower's west, that takes floors 21–30 from +60 to +46.
