# Airport forecast drafter
A terminal editor for coded airport forecasts (TAFs). As you type, it explains the group at the caret, draws the prevailing and the worst stated conditions for each hour, catches overlapping and out-of-range periods, and shows where the forecast crosses the airline's limits. It saves the code with a plain-language reading below it.

    stet build
    tmp/main example/egll.taf --limits example/limits.txt --month 2027-01

The forecast's file needn't exist yet. Leave out `--month` for a forecast that's issued around today. The example is drawn like this, on a screen of at least 80 by 24:

```text
           Sun 31 Jan  Mon 1 Feb
UTC        18  20  22  00  02  04  06  08  10  12  14  16  18  20  22
Changes            BECMG─  TEMPO┄┄┄      F─        P┄┄┄┄┄┄┄
Visibility 10km+▇▇▇▇▇▇▇▇▇4000▅▅▅▅▅▅▅▅▅▅▅▅▅▅8000▆▆▆▆▆▆▆▆▆▆▆▆▆▆▆▆▆▆▆▆▆▆▆▆ ≥1500
 at worst  10km+▇▇▇4000▅▅*▅600░░░░░4000▅▅▅▅8000▆▆▆▆▆▆▆▆▆▆▆▆▆▆▆▆▆▆▆▆▆▆▆▆
           (and the same for ceiling, wind and gust)
Limits     ────────────────XXXXXXXX────────────────XXXXXXXX────────────
```

In the rows of figures, runway and weather, a stretch that has no room for its label begins with `*`, as in `1400░░░░░░*░`. Hours has its figure or weather, and the reading has each wind's runway. A new color or shading begins a stretch too, so the `*` above is 4000 m again, which by then prevails.

| Key | What it does |
|-|-|
| Ctrl-S, Ctrl-Q | Save, quit. With unsaved work, quitting asks first: Y saves, Ctrl-D discards and Escape goes back |
| Tab, Shift-Tab | Show the chart, each hour's exact figures, the reading or the help |
| Page Up, Page Down | Scroll that view. The problems and crossings are listed below the chart |
| Ctrl-G | Go to the next problem |
| Ctrl-Z, Ctrl-R | Undo, redo |
| F1 | Help, with the groups of the code and the chart's signs |
| F2 | Switch Hours between the full list and a short one, and show it |

The short list leaves out each hour that has the same figures, direction, weather groups and marks as the one before. So a line stands for its own hour and all those up to the next line. The last gives the end of the validity, as `Sun 18 Validity ends.`

Each crossing is listed with its cause. From the most certain, those are prevailing, a gradual change, a temporary change, a 40% chance, a 40% chance of a temporary change, a 30% chance, and a 30% chance of a temporary change. A less certain figure gets a line of its own only while it's worse than all the more certain ones.

The desk's file sets a least visibility (`m` or `SM`), a least ceiling (`ft`), and a most wind and gust (`kt` or `m/s`), for every airport or for one. See [example/limits.txt](example/limits.txt). It's read again at each save. If it can't be used then, the code is still saved, and the screen and the reading say why nothing was compared. If you save on the way out, and this airport's limits have changed or the file has just become unusable, the editor saves and stays open to show the new verdict. Ctrl-Q then quits.

It can also limit the wind on the runway, and list weather to avoid:

```text
crosswind 25 kt
tailwind 10 kt
avoid TS FZRA +SN

[EGLL]
runway 09L 089
runway 27R 269
```

- A `runway` is one direction of landing, with its true heading. Each stated wind needs one runway that meets both limits, with its gust if it has one. VRB counts in full as both. The caret and the reading give each wind's runway and both figures, rounded up.
- If one of those limits applies and the airport has no runways, it's never called within limits. The verdict is "No runways for this airport", unless something else is wrong.
- A weather group crosses if it has all the two-letter parts of an entry, so `FZRA` catches `-FZDZRA`, and `TS` catches `VCTS`. An entry with `+` catches only heavy weather. An airport's own `avoid` replaces the general one whole.
- The chart gains a row for the runway and one for the weather, and the list of hours marks `!RWY` or the group, as `!TSRA`.

Besides the usual groups, the editor knows `M1/4SM`, wind shear such as `WS020/08045KT`, remarks (`RMK`, `AMD NOT SKED` and `AMD LTD TO`), `CNL` and `NIL`.

## Before you rely on it
- `P99KT` isn't known, so it's called a mistake.
- Closing the terminal loses unsaved work.
- Text that's added below the divider in a saved file is dropped at the next save.
- A runway's heading isn't checked against its name, so `runway 09 270` is taken as it's written.
- While a wind turns in a BECMG, only its old and new directions are tested.
- CAVOK and NSC meet any ceiling limit, though they promise nothing about cloud above 5000 ft.
- After a remark begins, a mistyped change or a second forecast is taken for the remark's words, and isn't tested.
- An airport that the desk's file doesn't name, even by a slip, gets the general limits.
- Only a save notices a colleague's change to the file, or brings its reading up to date.
- Correcting an old forecast needs `--month`.

## What's proved
The proofs are about the forecast and the limits as the program has read them. Reading them is only tested, and so is drawing or saving the results. The proofs don't rule out a crash. Below, "stated" means in the opening conditions or a change. It leaves out wind shear, and all that's taken for a remark, which can include a mistyped change.

The hours
- Every hour of the validity is there, in order, with the conditions that prevail as it begins. Those are the opening conditions, changed in order of time by each FM or BECMG that is complete. A change replaces just the elements that it states.
- What prevails is the same with or without the TEMPO and PROB changes.
- Nothing that's stated for any moment of an hour is worse than its worst figure. That figure prevails as the hour begins, or comes from a change in that hour.
- During a BECMG, the worst is at least as bad as both the old and the new conditions.
- "Worse" means a shorter visibility, a lower ceiling or a stronger wind or gust. Meters, miles, knots and meters per second are compared exactly, and `M1/4SM` counts as zero.

The limits
- An airport gets all of its own limits, and the general ones for the lines that it leaves out. Its runways are its own.
- Once the desk's file has been found unusable, nothing is compared with any limit.
- An hour is marked for visibility, ceiling, wind or gust if its worst figure is beyond the limit, and only then.
- An hour is marked for weather to avoid, or for a wind that none of the airport's runways can take, if that's stated for any moment of it. No such mark is made up. An airport with no runways gets no mark for crosswind or tailwind.
- The list of crossings has every moment that's beyond a limit, and no other. A crossing that's called "prevailing" does prevail, and one that names a change is brought by such a change at that time.
- No crossing is listed as less certain than it's forecast. Each figure that crosses has a line that's at least as bad and at least as certain, and each wind or weather group that crosses is listed under its most certain cause.
- A listed figure is the worst that its cause brings, and is worse than that of any more certain cause. The ranking of the causes is only tested.
- Crosswind and tailwind are rounded up in their limit's unit, and rounding never changes whether a runway is usable. The table of sines behind them is only tested, at every speed and angle and in both units.

The verdict
- "Within limits" means that no mistake was found, that there's a limit to compare with, and that nothing stated for any moment of the validity crosses one.
- With a limit on crosswind or tailwind, it also means that the airport has runways, and that every stated wind has one that meets both limits at once.
- A forecast with CNL or NIL outside a remark is never called within limits.
- Each of the other verdicts is given only for its own reason.

The periods
- The validity and each change begin and end at just the times that are written, if those are within twelve days of the date of issue. So they keep their length across midnight and a month's end.
- A change that leaves the validity is reported as a mistake.
- Every overlap of two changes is reported, and so is a change on the wrong side of an FM. The later one's message names the earlier ones. Past ten that clash with it in the same way, it's proved only that there's a message.

The short list of hours
- It has the first hour, and then, in order, just those that differ from the hour before in a figure, the prevailing direction, the weather groups or the marks. So each line is true of every hour that it stands for.
- Switching between the lists changes only which list and view are shown.

The editor
- Its hours, crossings and verdict are always those of the text that's in it now, and of the limits that it was last given.

## What's only tested
- Decoding the groups, finding the airport and the date of issue, and gathering the rest into the opening conditions and the changes, each with its kind. That a change which can't be read is a mistake, and is left out.
- Where a remark ends, that it hides no correctly written change, and that wind shear alters no hour. That CNL and NIL are accepted only in their own places.
- Reading the desk's file, at the start and at each save, and saying why it can't be used.
- Which weather groups match an entry to avoid.
- Which overlaps are mistakes and which are cautions, and the problems that aren't about a change's period.
- Which runway a wind is given, beyond that it's a usable one if there is any.
- An hour's weather and kinds of change, how the crossings are joined and ordered, and that none is listed twice.
- What F2 does in each view and at a question, how the short list's lines are drawn, and its closing line.
- The explanations, the screen, the wording of the reading, and saving and quitting, including a full disk, a power cut and two people who save at once.

Generated forecasts, with every kind of change and a validity of up to 30 hours from any hour, are compared with a minute-by-minute model in src/model.tests. That covers the assessment and its problems, the chart and both lists of hours as they're on the screen, and the saved reading, with and without runways and weather to avoid.
