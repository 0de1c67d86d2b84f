# A Tower Settling Upward

A concrete tower shortens as it rises, and its core and outer columns shorten by different amounts.
This page tells a surveyor how much higher to cast each support so that the floors are level on a
chosen date, and what to expect from a survey on any day. It's for learning and first estimates. It
runs in the browser, with no server.

## Getting a tower's corrections

With Node 22.15 or later, run this and open http://127.0.0.1:8080.

    stet run --watch

1. A first visit shows an office tower of 40 floors, whose pouring, cladding and pause are clips on the
   timeline. If you've changed it before, choose Start from and then Office tower.
2. Read Corrections, beside the tower. To be level within 6 mm on 1 March 2030, floors 21–30 have to be
   cast 60 mm high in the west, 30 at the core and 84 in the east.
3. Choose Figures, change the west stiffness from 36 to 30, and press Enter. Go back to Corrections,
   where the softer west columns now need more:

   | Floors | West | Core | East | Still out |
   |-|-|-|-|-|
   | 40 | +53 | +24 | +58 | 0.8 |
   | 21–30 | +69 | +30 | +84 | 2.2 |
   | 1 | +5 | +2 | +6 | 0.3 |

   These are three of its rows. "Still out" is how many millimetres out of level they will end up.
4. Press "Replay with corrections". The tower rises and settles, and the page ends by saying "Every
   floor is level to within 6 mm."
5. Press CSV to download the crew's figures. Floor 25's line is `25,2027-10-28,69,30,84,to cast`.

For your own tower, drag the clips to fit your works, enter its Figures, and set "Level by" and the
tolerance. Scrub the ruler or press Play to choose a survey day. Readings then gives each floor's
settlement, level and lean, and downloads too, and Surveys compares them with what you measure. In
the picture, a red floor is out of level and a green one isn't, and a click follows a floor over time.

## What is proved, and what is only tested

`stet prove` proves, for every plan, that floors are poured in order, that settlement counts only what
happens after a floor is built, and that the corrections level every floor that's still to cast. **Each
sentence in bold under "The rules" is proved.** The proofs begin with the plan as it's stored, and end
with the numbers in the tables' rows and the corrections' CSV. They rely on the claims of Stet's own
libraries, and they're about the model, not a real tower. "Still out" is only proved to be within the
tolerance.

A plan's limits are checked whenever it's edited or loaded. So are its clips' distinct ids, that its
clips pour each cast floor on the recorded day, and that no floor is measured before that day.

Everything else is only tested, by `stet test`. That includes reading what you type, which day's
numbers are shown, and all that the page draws, words, saves and downloads, with its drags, keys and
Undo. The physics is compared with a tower worked out by hand and with two other models, one of which
stacks each storey while the other bends the tower as a beam. The sharing of corrections is compared
with a slow model. Stet's pages are experimental, and this one has only been tried in Chromium, with
emulated touch and a stand-in for the calendar.

## The rules

### The schedule

- A plan has at most 100 floors and 60 clips, which start in its first ten years. It's followed for
  thirty, and **all the work and the target date fall within the thirty.**
- **Each floor is poured on a later day than the one beneath it, and clad on a later day than its own
  pour. Nothing is poured or clad during a pause, or before its clip starts.**
- **Every floor that's asked for is poured, up to the hundredth, and all the cladding that has a floor
  is hung. Each floor takes just its clip's pace in working days, from the first day that it could
  begin.** So work that has to wait comes back when there's room.
- A clip's right edge stretches it, and + adds one. A clip that's moved goes ahead of those that are
  drawn from its new start or later. One that's too short for its label has none.

### Settlement and lean

- Each floor rests on the core and on a west and an east line of columns. It's cast plumb, at its
  design level or at that plus its correction.
- A storey shortens by load × height ÷ (stiffness × area). For each load, creep adds
  `creep × age ÷ (half time + age)` times as much again, and shrinkage follows the same curve.
  [law.stet](site/src/rules/law.stet) says all of this in a page. The page warns of an overload.
- **A floor's settlement is the sum of its daily movements from the day after its pour. It's zero until
  then, is never negative, and doesn't depend on the height that the floor was cast at.**
- **Rounding aside, a floor leans toward a face no further than its own settlement on that face could
  tip it. Faces that have the same figures and are clad on the same days give no lean.**
- **A floor is level just if no two of its supports differ by more than the tolerance, and none is
  further than that from the design level.**
- **Each row of Readings has its own floor's readings, to the nearest tenth of a millimetre.**
- **Working out the schedule, the corrections and a day's readings never crashes or runs for ever.**

### Corrections

- **With the suggested corrections, every floor still to cast is within the tolerance on the target
  date, whatever the step. A target before the last pour means the day of that pour,** and the page
  says so.
- **Corrections are never negative, and are multiples of the step in use,** which is the thickness of
  the crew's packers: 1, 2, 5 or 10 mm. **Nothing that's cast or measured changes them or the step.**
- Floors share a figure from the ground up, for as long as it's within half the tolerance of each
  one's settlement. It's the multiple nearest the middle of their least and greatest settlement, and
  halves go up. A floor that can't share gets the multiple nearest its own.
- **The step in use is the chosen one, unless that would leave a floor outside the tolerance, which
  only a step over the tolerance can. Then it's the largest finer one that leaves none. Cast floors
  count in this as if they weren't cast.** The field shows that step, and a notice says why. Your own
  choice comes back when it fits, unless you press the notice's button to keep the finer one.
- **Changing the step changes no pour date, settlement, cast height or measurement.**
- **The tables' rows name each floor once, and the CSV has a line for each. Both have the figures that
  the replay is built to, which for a cast floor are its cast heights.** "Corrected" shows that
  tower, and "As designed" casts every floor at its design level.

### Cast floors

- "Floors cast" counts from the ground up. **Any floor of the plan can be cast, and it begins with its
  suggested corrections as its heights,** even those over 999 mm. It records its pour date too. You can
  overtype a height with any whole millimetre from −999 to 999.
- **An edit keeps every cast floor's pour date, heights and measurements, except those that you ask it
  to change** by overtyping, measuring again, deleting a survey, lowering the count or starting from an
  example. **So "Work begins" and the storey height are fixed while any floor is cast, but the other
  figures, the target, the tolerance and the step never are.**
- **Unless its length is out of range, a change to a clip is refused just if it would remove a cast
  floor or move its pour, and the refusal names the lowest.** A drag over such a place shows the plan
  unchanged. To change the pace part way through a clip, cut it to its cast floors and add another.
- **A cast floor is marked in its row and in the CSV just if it will miss the tolerance, and its row
  says how far out it will be.** Corrections lists those floors. **A floor counts as settling into place
  just if it's out of level now and won't be on the target date.**
- Lowering the count asks first, and then drops those floors' records and measurements. A survey that
  has no floor left goes too.

### Surveys

- A survey is typed or pasted as lines of floor, west, core and east, in millimetres above the design
  level, within ±999.9. Each floor must be cast, poured by the survey day, and given once.
- A line has commas or tabs between its values, but not both. Every comma separates, so a decimal needs
  a point. The first bad line refuses them all. Blank lines are skipped, but count in its number.
- A date has one survey, and **new lines replace only their own floors.** With 100 surveys kept, a new
  date is refused until one is deleted.
- **The comparison has each measured floor once, with its own measurements, cast heights and corrected
  reading.** Its rows round those, and give measured minus expected. On its day, a survey is also dots on
  the corrected chart. Measurements change no forecast.
- **Each support's measured settlement is given as the nearest whole percentage of its forecast, both
  summed over the survey's floors. It's left out just if the forecast is under 1 mm,** and a dash shows.

### Entering and saving

- In every field and language, a number is taken just as it's written, or it's refused and the old value
  stays. It's refused if it's out of range or has too many decimals, and the message gives both limits.
- The area and a measurement keep one decimal, while creep, shrinkage and the storey height keep two.
  The rest are whole numbers. The decimal mark is a point or a comma, and zeros count, so a load of
  3.000 or 3,000 is refused. No number can have a thousands separator or an exponent.
- The up and down keys step the tolerance, Floors cast, and a clip's length and pace.
- A date is one change, however slowly it's typed. It takes effect at Enter, when you leave its field,
  or when it's chosen from the calendar, and not while you leaf through the months or look at another
  window. One that's out of range, unfinished or impossible is refused with its range. A click or a key
  in Survey day, other than Tab or Shift, stops any playing.
- **An edit that's made saves the very number or date that it's given: a clip's length, pace or start,
  the target, the tolerance, the step, a figure, the first day or a cast height.** The exception is a start
  outside the ten years, which a drag or an arrow key can ask for.
- **An edit to one clip leaves every other its lane, length, pace and the start that it asks for,** though
  its work may move. So does every other edit, except starting from an example.
- The browser keeps one plan, with its step, cast floors and surveys, so the page asks before an example
  replaces yours. The examples, and plans saved before there were steps or cast floors, have a step of 1
  and nothing cast.
- The last 200 changes can be undone, until the page is reloaded or another tab changes the plan.

### The screen

- On a touch screen, tap or drag sideways. A swipe that's mainly up or down scrolls the page, and changes
  neither the day nor the plan, wherever on the timeline it begins.
- No figure in a table is cut short, at any width from 320 px. A table that can't fit scrolls sideways.
- The tower stays in its picture, unless it would leave even at life size. So uneven cast heights can
  leave room for less exaggeration in the corrected tower.

## Known limits

- The model leaves out reinforcement, the foundations, temperature, concrete's gain in stiffness with
  age, and load that floors pass between supports. The corrections don't take out the lean.
- A storey shortens by its design height, though it's cast a little longer. Counting the extra would
  move the examples' floors by up to 0.2 mm, which takes the supertall to 1.06 mm out at a tolerance of 1.
- A correction that falls on an exact half can round down. Its floor is still within the tolerance.
- An earlier release of the page would drop the step, the cast floors and the surveys when it next saved.
- A swipe that sets off well to one side may not scroll the page.
- The labels of pauses that are close together can overlap.
- A short window can hide the exaggeration slider.

## The code

In site/src, rules/ has the model, with the tables' rows in rules/tables/ and its lemmas in
rules/proofs/. drawing/ has the pictures' geometry, state/ has the vars, and views/ has the markup. A
file's tests and styles are beside it. The tests share the plans in samples.tests and the helpers in
page_helpers.tests, and views/ has two more files of them, for the numbers' fields and for touch.

A number's limits are a constant beside its type, such as `tolerance_limits`, and
[entries.stet](site/src/rules/entries.stet) reads every number's field by them. Limits are part of what's
saved, so after you widen one, `stet check` asks you to vouch that old plans still open, and prints the
`stet accept` command. Narrowing one could make a saved plan unreadable.

The page uses Stet's look, data_table, undo, sortable's dragging, tabs, menus, dialog, toasts,
tooltips, shortcuts and icons. It leaves these:

- `Sortable` puts rows in order, but clips sit at dates, with gaps between them.
- data_table's grid edits rows of one type, but each row of Figures has its own unit and range, so
  that's a form. The cast heights are fields in a data_table, since one can begin higher than can be
  typed, which a row's type can't say.
- It has no use for zoomable or panes, since the tower always fits its frame and lines up with its chart.
- range_slider doesn't suit a clip, whose length is in floors and whose end depends on the other clips.
