# A Tower Settling Upward

A concrete tower shortens as it rises, and its core and outer columns shorten by different amounts.
This page lays the works out on a timeline, shows the tower growing, sinking and leaning, and says
how much higher to cast each support so that the floors are level on a date that you choose.

    stet run --watch    # serves it at http://127.0.0.1:8080, and needs Node 22.15 or later
    stet test
    stet prove

It has no server, and keeps one plan in the browser, so it asks before an example replaces yours.
Stet's pages are experimental, and this one has only been tried in Chromium.

## Using it

- **Plan.** Drag the clips for pouring, cladding and pauses. A clip's right edge stretches it, and +
  adds one. Work that can't begin yet waits its turn, and comes back when there's room. A clip that's
  moved goes ahead of those that are drawn from its new start or later. The last 200 changes can be
  undone, until the page is reloaded or another tab changes the plan. A clip that's too short for its
  label has none.
- **Watch.** Scrub the ruler, or press Play. A red floor is out of level, and a green one is within
  the tolerance. Click a floor to follow it over time.
- **On a touch screen,** tap or drag sideways. A swipe that's mainly up or down scrolls the page, and
  changes neither the day nor the plan, wherever on the timeline it begins. If it sets off well to one
  side, the browser may not scroll, but it still changes neither.
- **Figures** has each support's stiffness, area, loads, creep and shrinkage.
- **Readings** has every floor's settlement, level and lean on the survey day.
- **Corrections** has how much higher to cast each support, and replays the works with that done.
  Both tables download as CSV.
- **Surveys** compares what's been measured with the forecast.

No figure in a table is cut short, at any width from 320 px. A table that can't fit scrolls sideways.

## Entering numbers and dates

**A number is saved just as it's written, or it's refused.** In every language and every field, an
entry is refused if it's written with more decimals than the field keeps, or is outside its range.
The message gives the range and the decimals allowed. Nothing is rounded or cut to a limit, and the
old value stays.

- The area and a survey's measurements keep one decimal. Creep, shrinkage and the storey height keep
  two. All the rest are whole numbers.
- The decimal mark is a point or a comma, except in a survey's lines, where it's a point.
- Zeros count as decimals, so a load of 3.000 or 3,000 is refused. No number can have a thousands
  separator or an exponent.
- The up and down keys step the tolerance, Floors cast, and a clip's length and pace.

**A date is one change, however slowly it's typed.** It takes effect at Enter or when you leave its
field, and not while you look at another window. One from the calendar takes effect as it's chosen,
and leafing through the months changes nothing. A date that's out of range, unfinished or impossible
is refused with its range. A click or a key in Survey day stops any playing.

## Round steps

Crews raise their formwork with packers of one thickness, so "Step, mm" in Corrections can be 1, 2, 5
or 10. The suggested corrections are multiples of the step that it shows, in the table, the CSV and
the replay. "Still out" and the corrected readings follow from those figures.

- Floors share a figure from the ground up, for as long as it's within half the tolerance of each
  one's settlement. It's the multiple nearest the middle of their least and greatest settlement, and
  halves go up. A floor that can't share gets the multiple nearest its own.
- A step that's no larger than the tolerance always fits. A larger one is used just if its figures
  bring every floor within the tolerance. Otherwise the whole tower gets the largest finer step that
  does, which the field shows, and a notice says why. Floors that are already cast count in this as
  if they weren't, so that casting never changes the step or a suggestion.
- The step that you chose is remembered, and comes back when it fits, unless you press the notice's
  button to keep the finer one.
- A newly cast floor records its suggestion in the step that's shown. Its heights can still be
  overtyped with any whole millimetre, and the step can change while floors are cast. That changes no
  pour date, settlement, cast height or measurement.
- The step is saved, and a change to it can be undone. The examples and older plans have a step of 1.
  An earlier release of the page would drop the step when it next saved.

## Following a tower that's being built

**Cast floors.** In Corrections, set how many floors are cast, from the ground up.

- Each newly cast floor records its pour date, and its suggested corrections as its cast heights.
  Those can be overtyped, in whole millimetres from −999 to 999. A suggestion over 999 is recorded as
  it is.
- An edit that would remove a cast floor or change its pour date is refused, naming the lowest. A drag
  shows the plan unchanged while it's over such a place. "Work begins" and the storey height can't
  change while any floor is cast. To change the pace part way through a clip, cut it to its cast
  floors and add another.
- Floors still to cast get the corrections that they'd get with none cast. "Corrected", its readings
  and the replay use the cast heights, and "As designed" doesn't. Uneven cast heights can leave
  room for less exaggeration in the corrected tower.
- Corrections names each cast floor that will be outside the tolerance on the target date, and the
  summary never counts one as settling into place. The CSV gives each floor's status.
- Lowering the count asks first, and then drops those floors' records and measurements. A survey that
  has no floor left goes too.

**Surveys.** For the survey day, type or paste lines of floor, west, core and east, with commas or
tabs between them. They're millimetres above the design level, within ±999.9.

- Each floor must be cast, poured by that day, and given once. A number is written with one decimal
  at most, so 2.50 and 1e2 are refused. So is a line with both tabs and commas, since a comma there
  could be a decimal mark. The first bad line refuses them all. Blank lines are skipped, but count in
  its number. In a line with no tabs, every comma is between two values.
- A date has one survey, and new lines replace only their own floors. With 100 surveys kept, a new
  date is refused until one is deleted.
- A survey shows each measurement, the reading expected from the cast heights and the current figures,
  and the first less the second. On its day, its measurements are dots on the corrected height chart.
- Each support's measured settlement is given as a percentage of its forecast, both summed over the
  survey's floors, to the nearest whole. A forecast under 1 mm gives a dash. Measurements change no
  forecast.

All this is saved and can be undone. Older plans open with nothing cast, and starting from an example
asks and then clears it all. An earlier release of the page would drop the cast floors and surveys
when it next saved.

## The model

Each floor rests on the core and on a west and an east line of columns. A storey shortens by
load × height ÷ (stiffness × area). Creep adds `creep × age ÷ (half time + age)` times as much again
for each load, and shrinkage follows the same curve. [law.stet](site/src/rules/law.stet) says all of
this in a page. A floor is cast plumb, at its design level or at that plus its correction.

It's for learning and first estimates. It leaves out reinforcement, the foundations, temperature,
concrete's gain in stiffness with age, load that floors pass between supports, and the slight effect
of a correction on its own storey's shortening. The corrections don't take out the lean. A plan has
at most 100 floors and 60 clips, which start in its first ten years, and is followed for thirty.

- **"Within the tolerance"** is strict. No two of a floor's supports differ by more than it, and none
  is further than that from the design level. So each correction aims within half, though
  a step that's larger than the tolerance can leave one further off.
- **A target before the last pour** means the day of that pour, and the page says so.
- **A storey shortens by its design height,** though it's cast a little longer. This is a limit of the
  model. Counting the extra would move the examples' floors by up to 0.2 mm, which takes the supertall
  to 1.06 mm out at a tolerance of 1.

## Known limits

- A correction that falls on an exact half can round down. Its floor is still within the tolerance.
- The labels of pauses that are close together can overlap.
- A short window can hide the exaggeration slider.

## The rules, and how they're checked

These are proved for every plan, in [site/src/rules](site/src/rules) and
[sheets.stet](site/src/views/sheets.stet). They're about the model above, and not a real tower:

- **A floor's settlement counts only movement after it's built.** It's the sum of that floor's daily
  movements, from the day after its pour. It's zero until then, and never negative.
  The height that it was cast at has no part in it.
- **So does its lean.** Rounding aside, a floor leans toward a face no further than its own
  settlement on that face could tip it. If the two faces have the same figures and are clad on the
  same days, there's no lean.
- **No floor is poured before the one beneath it,** or on the same day. No cladding is hung until
  after its floor's pour, and no floor is poured or clad on a paused day.
- **Every floor that's asked for is poured,** up to the hundredth, and all the cladding that has a
  floor is hung. None is done before its clip starts. Each floor takes just its clip's pace in
  working days, from the first day that it could begin.
- **All the work ends within the thirty years,** and the target date is within them too.
- **With the suggested corrections, every floor still to cast is within the tolerance on the target
  date,** whatever step is chosen, and every floor has been poured by then. How far a floor is out of
  level is worked out exactly, and it counts as level just when that's within the tolerance.
- **The crew is given those very corrections.** They're multiples of the step in use, and never
  negative, and nothing that's cast or measured changes them. The tables' rows name each floor once,
  and the CSV reads back as a line for each floor. Both have the figures that the replay is built to,
  which for a cast floor are its cast heights.
- **The step in use is the chosen one, unless that would leave a floor outside the tolerance.** Then
  it's the largest finer one that leaves none. Floors that are already cast count too, as if they
  weren't cast, so one of them can make the step finer for the rest.
- **Changing the step changes no pour date, settlement, cast height or measurement.**
- **A cast floor is marked just if it will miss the tolerance,** in its row and in the CSV's Status,
  and its row says how far out it will be. A floor counts as settling into place just if it's out of
  level now and won't be on the target date.
- **An edit keeps every cast floor's pour date, heights and measurements,** except those that you ask
  it to change: by overtyping a height, measuring a floor again on the same day, deleting a survey,
  lowering the floors cast, or starting from an example.
- **An edit that's made saves the very number or date that it's given:** a clip's length, pace or start,
  the target, the tolerance, the step, the figures, the first day or a cast height. Only a start that's
  outside the ten years, which a drag or an arrow key can ask for, is left out. Reading what you typed
  is only tested.
- **Cast floors stop no more than they must.** Unless its length is out of range, a change to a clip is
  refused just if it would remove a cast floor or move its pour, and the refusal names the lowest such
  floor. Cast floors never block a change to the supports' figures, the span, the target, the tolerance
  or the step. Any floor of the plan can be cast, and begins with its suggested corrections.
- **A survey's comparison has each measured floor once,** with its own measurements, cast heights and
  corrected reading. Each support's percentage is the nearest whole one, and is left out just if its
  forecast settlement adds up to under 1 mm.
- **The readings' rows** have each floor's own readings, to the nearest tenth of a millimetre.
- **An edit loses nothing that you entered for another clip.** That clip keeps its lane, length, pace
  and the start that it asks for, though its work may move. Only starting from an example replaces
  them all.
- **Working out the schedule, the corrections and any day's expected readings never crashes,**
  overflows or runs for ever.

The proofs begin with the plan as it's stored, and end with the numbers in the tables' rows and the
corrections' CSV. They rely on the claims of Stet's own libraries. These are only tested:

- That what you type is read as it's written, or refused. Every number's field is tried at its limits,
  and every date's with a minute's wait after each key. The tests stand in for the browser's calendar.
- That scrolling changes nothing, with Chromium's emulated touch and not a real phone.
- That no figure in a table is cut short, at widths from 305 to 1920 px.
- That the page shows the right day's numbers, with the right words and the step that's in use.
- That the model is good physics and has the right units, against a tower worked out by hand and two
  other models on generated towers. One casts and stacks each storey to the crew's millimetres, and
  the other bends the tower as a beam to check the lean.
- That floors share a correction for as long as they can, and that it's the multiple nearest their
  middle, against a slow model. Also the "Still out" column, which is only proved to be within the
  tolerance.
- How a survey's lines are read and refused, the list of surveys, and the rounding and differences in
  a survey's rows.
- The headings and dates in the corrections' CSV, and the text of the readings' CSV.
- The order that a lane's clips take after a move, and where each one's bar is drawn.
- That the tower stays in its picture, unless it would leave even at life size.
- That the replay plays as far as the target, the warning of an overload, and all that the page
  draws, lists, saves and downloads, with its dragging, keys and undo. The tests of the drags, the
  tolerance bands and the cladding's place have each been seen to catch planted mistakes.

[REVIEWS.md](REVIEWS.md) has bugs that earlier tests missed. Those that remain are the known limits.

The limits on a plan, such as each figure's range, the 60 clips and their distinct ids, and the 100
surveys, are checked at run time, whenever it's edited or loaded. So is the rule that its clips pour
each cast floor on the recorded day, and that no floor is measured before that day.

## The code

In site/src, rules/ has the model, rules/proofs/ has its lemmas, drawing/ has the pictures' geometry,
state/ has the vars, and views/ has the markup.

The page uses Stet's look, data_table, undo, sortable's dragging, tabs, menus, dialog, toasts,
tooltips, shortcuts and icons. It leaves these:

- `Sortable` puts rows in order, but clips sit at dates, with gaps between them.
- data_table's grid edits rows of one type, but each row of Figures has its own unit and range. So
  that's a form. The cast heights are fields in a data_table, since one can begin higher than can be
  typed, which a row's type can't say.
- zoomable and panes, because the tower always fits its frame, and has to stay lined up with its chart.
- range_slider, because a clip's length is in floors, and its end depends on the other clips.
