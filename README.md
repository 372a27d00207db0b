# Airport forecast drafter
A terminal editor for coded airport forecasts (TAFs). As you type, it explains the group at the caret, draws the prevailing and the worst stated conditions for each hour, catches overlapping and out-of-range periods, and shows where the forecast crosses the airline's limits. It saves the code with a plain-language reading below it.

    stet build
    tmp/main example/egll.taf --limits example/limits.txt --month 2027-01

The forecast's file needn't exist yet. Leave out `--month` for a forecast that's issued around today. The example is drawn like this, on a screen of at least 80 by 24:

```text
           Sun 31 Jan  Mon 1 Feb
UTC        18  20  22  00  02  04  06  08  10  12  14  16  18  20  22
Changes            BECMG─  TEMPO┄┄┄      F─        P┄┄┄┄┄┄┄
Visibility 10km+▇▇▇▇▇▇▇▇▇4000▅▅▅▅▅▅▅▅▅▅▅▅▅▅8000▆▆▆▆▆▆▆▆▆▆▆▆▆▆▆▆▆▆▆▆▆▆▆▆ ≥1500
 at worst  10km+▇▇▇4000▅▅▅▅600░░░░░4000▅▅▅▅8000▆▆▆▆▆▆▆▆▆▆▆▆▆▆▆▆▆▆▆▆▆▆▆▆
           (and the same for ceiling, wind and gust)
Limits     ────────────────XXXXXXXX────────────────XXXXXXXX────────────
```

| Key | What it does |
|-|-|
| Ctrl-S, Ctrl-Q | Save, quit |
| Tab, Shift-Tab | Show the chart, each hour's exact figures, the reading or the help |
| Page Up, Page Down | Scroll that view. The problems and crossings are listed below the chart |
| Ctrl-G | Go to the next problem |
| Ctrl-Z, Ctrl-R | Undo, redo |
| F1 | Help, with the groups of the code and the chart's signs |

The desk's file sets a least visibility (`m` or `SM`), a least ceiling (`ft`), and a most wind and gust (`kt` or `m/s`), for every airport or for one. See [example/limits.txt](example/limits.txt).

## What's proved
These hold for any forecast, once its text has been read:
- What prevails is the same with or without the temporary and probable changes. An hour's worst comes only from what prevails as it begins, or from a change that falls in it.
- During a gradual change, the worst is at least as bad as both the old and the new conditions.
- An hour is marked if anything that's stated for any moment of it crosses a limit.
- "Within limits" means that no mistake was found, that there's a limit to compare with, and that nothing stated for any moment of the validity crosses one.
- A coded time within twelve days of the issue date is read as exactly that time, so periods keep their length across midnight and a month's end.
- The check of a change's period finds every overlap with an earlier change, and every period that leaves the validity.

## What's only tested
Reading the code and the limits, choosing the month of issue and the airport's limits, converting miles, applying the elements that a change states, cutting the validity into hours, turning the period checks into messages, and the list of crossings. The hours, crossings and period messages are compared with a minute-by-minute model. The explanations, the reading, the screen and saving are only tested too, including a full disk, a power cut and two people who save at once.
