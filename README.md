# Airport forecast drafter
This is a terminal editor in which an airline's forecaster writes a coded airport forecast (TAF). As you type, it explains the group at the caret, draws the conditions for each hour, catches overlapping and out-of-range periods, and shows where the forecast crosses the airline's limits. It saves the code with a plain-language reading below it.

## An example
Build the program and open the example, in a terminal of at least 80 by 24:

    stet build
    tmp/main example/egll.taf --limits example/limits.txt --month 2027-01

The first file holds the forecast, and needn't exist yet. The second is the desk's file of limits. The code has no month, so `--month` gives it, and you can leave that out for a forecast that's issued around today.

The top of the screen has the code, which scrolls if it doesn't fit. This one is for Heathrow, for thirty hours from 18:00 UTC on 31 January. It starts fair, turns misty (BECMG), has fog at times (TEMPO), becomes windy from 09:30 (FM), and has a 30% chance of thunderstorms (PROB30 TEMPO).

```text
TAF EGLL 311700Z 3118/0124 24010KT 9999 SCT030
  BECMG 3122/0101 VRB03KT 4000 BR BKN008
  TEMPO 0102/0106 0600 FG OVC002
  FM010930 27022G38KT 8000 -SHRA BKN025CB
  PROB30 TEMPO 0114/0118 28030G48KT TSRA=
```

Below the code are the verdict, "Crosses limits", and the chart. On 80 columns it looks like this:

```text
           Sun 31 Jan  Mon 1 Feb
UTC        18  20  22  00  02  04  06  08  10  12  14  16  18  20  22
Changes            BECMG─  TEMPO┄┄┄      F─        P┄┄┄┄┄┄┄
Visibility 10km+▇▇▇▇▇▇▇▇▇4000▅▅▅▅▅▅▅▅▅▅▅▅▅▅8000▆▆▆▆▆▆▆▆▆▆▆▆▆▆▆▆▆▆▆▆▆▆▆▆ ≥1500
 at worst  10km+▇▇▇4000▅▅*▅600░░░░░4000▅▅▅▅8000▆▆▆▆▆▆▆▆▆▆▆▆▆▆▆▆▆▆▆▆▆▆▆▆
Ceiling    none▇▇▇▇▇▇▇▇▇▇800▃▃▃▃▃▃▃▃▃▃▃▃▃▃▃2500▅▅▅▅▅▅▅▅▅▅▅▅▅▅▅▅▅▅▅▅▅▅▅▅ ≥400
 at worst  none▇▇▇▇800▃▃▃*▃200░░░░░800▃▃▃▃▃2500▅▅▅▅▅▅▅▅▅▅▅▅▅▅▅▅▅▅▅▅▅▅▅▅
Wind       10▃▃▃▃▃▃▃▃▃▃▃▃3▁▁▁▁▁▁▁▁▁▁▁▁▁▁▁▁▁22▄▄▄▄▄▄▄▄▄▄▄▄▄▄▄▄▄▄▄▄▄▄▄▄▄▄ ≤30
 at worst  10▃▃▃▃▃▃▃▃▃▃▃▃3▁▁▁▁▁▁▁▁▁▁▁▁▁▁▁*▄22▄▄▄▄▄▄30▅▅▅▅▅▅22▄▄▄▄▄▄▄▄▄▄
Gust       10▃▃▃▃▃▃▃▃▃▃▃▃3▁▁▁▁▁▁▁▁▁▁▁▁▁▁▁▁▁38▆▆▆▆▆▆▆▆▆▆▆▆▆▆▆▆▆▆▆▆▆▆▆▆▆▆ ≤40
 at worst  10▃▃▃▃▃▃▃▃▃▃▃▃3▁▁▁▁▁▁▁▁▁▁▁▁▁▁▁*▆38▆▆▆▆▆▆48░░░░░░38▆▆▆▆▆▆▆▆▆▆
Runway     27R···········09L···············27R·························
Weather            BR······BR FG···BR····*·-SHRA···TSRA░░░░-SHRA·······
Limits     ────────────────XXXXXXXX────────────────XXXXXXXX────────────
```

- Time runs from left to right, and the Changes row shows when each change is under way.
- Visibility, ceiling, wind and gust have two rows each, in meters, feet and knots. The first has what prevails as the hour begins, with the limit on its right. The second has the worst that's stated for any part of the hour.
- The Runway row names the runway for the prevailing wind, and the Weather row has all of the stated weather. They appear if the airport has runways, or weather to avoid.
- Whatever crosses a limit is shaded with `░`, and the Limits row marks those hours with `X`.
- A figure, a runway or weather is written where its stretch begins. A stretch that has no room for its label begins with `*`. The Hours view has its figure or weather, and the reading has each wind's runway. A new color or shading begins a stretch too, so the first `*` above is 4000 m again, which by then prevails.

Press Page Down to see the crossings, which are listed below the chart:

```text
Mon 1 Feb 02:00 to 06:00 (4 hours): visibility 600 m, below 1500 m (temporary change).
Mon 1 Feb 02:00 to 06:00 (4 hours): ceiling 200 ft, below 400 ft (temporary change).
Mon 1 Feb 14:00 to 18:00 (4 hours): gust 48 kt, above 40 kt (30% chance of a temporary change).
Mon 1 Feb 14:00 to 18:00 (4 hours): thunderstorm with rain, to be avoided (30% chance of a temporary change).
```

Press Tab twice to see the reading, which Ctrl-S saves below the code. It has a paragraph for each part of the forecast, such as the one below, and ends with the limits and the crossings. Ctrl-Q quits.

```text
Immediate change at Mon 1 Feb 09:30:
  Wind from 270 degrees at 22 kt, gusting to 38 kt.
  On runway 27R: crosswind 1 kt, tailwind 0 kt.
  Visibility 8000 m.
  Light showers of rain.
  Broken cloud at 2500 ft (cumulonimbus).
```

## Using the editor
| Key | What it does |
|-|-|
| Ctrl-S, Ctrl-Q | Save, quit. With unsaved work, quitting asks first: Y saves, Ctrl-D discards and Escape goes back |
| Tab, Shift-Tab | Show the chart, each hour's exact figures, the reading or the help |
| Page Up, Page Down | Scroll that view. The problems and crossings are listed below the chart |
| Ctrl-G | Go to the next problem |
| Ctrl-Z, Ctrl-R | Undo, redo |
| F1 | Help, with the groups of the code and the chart's signs |
| F2 | Switch Hours between the full list and a short one, and show it |

The short list leaves out each hour that has the same figures, direction, weather groups and marks as the one before. So a line stands for its own hour and all those up to the next line. The last gives the end of the validity, as `Sun 18 Validity ends.`

Each crossing is listed with its cause. From the most certain, those are prevailing, a gradual change, a temporary change, a 40% chance, a 40% chance of a temporary change, a 30% chance, and a 30% chance of a temporary change. A less certain figure gets a line of its own only while it's worse than all the more certain ones.

Besides the usual groups, the editor knows `M1/4SM`, wind shear such as `WS020/08045KT`, remarks (`RMK`, `AMD NOT SKED` and `AMD LTD TO`), `CNL` and `NIL`.

## The desk's file
The desk's file sets a least visibility (`m` or `SM`), a least ceiling (`ft`), and a most wind and gust (`kt` or `m/s`), for every airport or for one. It's read again at each save. If it can't be used then, the code is still saved, and the screen and the reading say why nothing was compared. If you save on the way out, and this airport's limits have changed or the file has just become unusable, the editor saves and stays open to show the new verdict. Ctrl-Q then quits.

It can also limit the crosswind and tailwind on the runway, and list weather to avoid. This is how [example/limits.txt](example/limits.txt) begins:

```text
# These are made up. Lines at the top are for every airport.
visibility 1500 m
ceiling 400 ft
wind 30 kt
gust 40 kt
avoid TS FZRA +SN

# A line under an airport replaces the one above for that airport.
[EGLL]
crosswind 25 kt
tailwind 10 kt
runway 09L 089
runway 27R 269
```

- A `runway` is one direction of landing, with its true heading. Each stated wind needs one runway that meets both limits, with its gust if it has one. VRB counts in full as both. The caret and the reading give each wind's runway and both figures, rounded up.
- If one of those limits applies and the airport has no runways, it's never called within limits. The verdict is "No runways for this airport", unless something else is wrong.
- A weather group crosses if it has all the two-letter parts of an entry, so `FZRA` catches `-FZDZRA`, and `TS` catches `VCTS`. An entry with `+` catches only heavy weather. An airport's own `avoid` replaces the general one whole.
- The list of hours marks a wind with no usable runway as `!RWY`, and weather to avoid by its group, as `!TSRA`.

## Before you rely on it
- `P99KT` isn't known, so it's called a mistake.
- Closing the terminal loses unsaved work.
- Text that's added below the divider in a saved file is dropped at the next save.
- A runway's heading isn't checked against its name, so `runway 09 270` is taken as it's written.
- While a wind turns in a BECMG, only its old and new directions are tested.
- CAVOK and NSC meet any ceiling limit, though they promise nothing about cloud above 5000 ft.
- After a remark begins, a mistyped change or a second forecast is taken for the remark's words, and isn't tested.
- An airport that the desk's file doesn't name, even by a slip, gets the general limits.
- Only a save notices a colleague's change to the file, or brings its reading up to date.
- Correcting an old forecast needs `--month`.

## What's proved
The proofs are about the forecast and the limits as the program has read them. Reading them is only tested, and so is drawing or saving the results. The proofs don't rule out a crash. Below, "stated" means in the opening conditions or a change. It leaves out wind shear, and all that's taken for a remark, which can include a mistyped change.

The hours
- Every hour of the validity is there, in order, with the conditions that prevail as it begins. Those are the opening conditions, changed in order of time by each FM or BECMG that is complete. A change replaces just the elements that it states.
- What prevails is the same with or without the TEMPO and PROB changes.
- Nothing that's stated for any moment of an hour is worse than its worst figure. That figure prevails as the hour begins, or comes from a change in that hour.
- During a BECMG, the worst is at least as bad as both the old and the new conditions.
- "Worse" means a shorter visibility, a lower ceiling or a stronger wind or gust. Meters, miles, knots and meters per second are compared exactly, and `M1/4SM` counts as zero.

The limits
- An airport gets all of its own limits, and the general ones for the lines that it leaves out. Its runways are its own.
- Once the desk's file has been found unusable, nothing is compared with any limit.
- An hour is marked for visibility, ceiling, wind or gust if its worst figure is beyond the limit, and only then.
- An hour is marked for weather to avoid, or for a wind that none of the airport's runways can take, if that's stated for any moment of it. No such mark is made up. An airport with no runways gets no mark for crosswind or tailwind.
- The list of crossings has every moment that's beyond a limit, and no other. A crossing that's called "prevailing" does prevail, and one that names a change is brought by such a change at that time.
- No crossing is listed as less certain than it's forecast. Each figure that crosses has a line that's at least as bad and at least as certain, and each wind or weather group that crosses is listed under its most certain cause.
- A listed figure is the worst that its cause brings, and is worse than that of any more certain cause. The ranking of the causes is only tested.
- Crosswind and tailwind are rounded up in their limit's unit, and rounding never changes whether a runway is usable. The table of sines behind them is only tested, at every speed and angle and in both units.

The verdict
- "Within limits" means that no mistake was found, that there's a limit to compare with, and that nothing stated for any moment of the validity crosses one.
- With a limit on crosswind or tailwind, it also means that the airport has runways, and that every stated wind has one that meets both limits at once.
- A forecast with CNL or NIL outside a remark is never called within limits.
- Each of the other verdicts is given only for its own reason.

The periods
- The validity and each change begin and end at just the times that are written, if those are within twelve days of the date of issue. So they keep their length across midnight and a month's end.
- A change that leaves the validity is reported as a mistake.
- Every overlap of two changes is reported, and so is a change on the wrong side of an FM. The later one's message names the earlier ones. Past ten that clash with it in the same way, it's proved only that there's a message.

The short list of hours
- It has the first hour, and then, in order, just those that differ from the hour before in a figure, the prevailing direction, the weather groups or the marks. So each line is true of every hour that it stands for.
- Switching between the lists changes only which list and view are shown.

The editor
- Its hours, crossings and verdict are always those of the text that's in it now, and of the limits that it was last given.

## What's only tested
Tests check each of these, but no proof covers them.
- The groups are decoded, the airport and the date of issue are found, and the rest is gathered into the opening conditions and the changes, each with its kind. A change that can't be read is a mistake, and is left out.
- A remark ends where it should, and hides no correctly written change. Wind shear alters no hour. CNL and NIL are accepted only in their own places.
- The desk's file is read at the start and at each save, and the program says why if it can't be used.
- The right weather groups match an entry to avoid.
- Each overlap is rightly called a mistake or a caution, and the problems that aren't about a change's period are reported.
- A wind is given the right runway. It's proved only that this is a usable one if there is any.
- Each hour has the right weather and kinds of change. The crossings are rightly joined and ordered, and none is listed twice.
- F2 does what it should in each view and at a question, and the short list's lines and its closing line are rightly drawn.
- The explanations, the screen and the wording of the reading are right, and so is the example above.
- Saving and quitting keep your work, even with a full disk, a power cut or two people who save at once.

Generated forecasts, with every kind of change and a validity of up to 30 hours from any hour, are compared with a minute-by-minute model in src/model.tests. That covers the assessment and its problems, the chart and both lists of hours as they're on the screen, and the saved reading, with and without runways and weather to avoid.
