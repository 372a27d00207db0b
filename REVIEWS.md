# Reviews

## 9 January 2027, at 39386fb
I read all of the code but the tests, and typed into the built program on a terminal. I tried the ends of months, years and a leap February, changes that touch, overlap or last a minute, remarks that resemble changes, and two forecasts in one file. I tried odd text and line endings, links, a forecast and a desk's file that were cut short or replaced, two editors on one file, a signal, undo across a save, and F2 and paging in long lists. 400 runs of random keys on damaged forecasts, on screens from 1 by 1 to 200 by 50, gave no panic, and test/run.py's largest inputs took 2 s in all.

I found one bug, in the chart. Apart from the gaps that are listed after it, I found no wrong verdict and no lost work.

Every case is on 80 by 24, with `--month 2027-01` unless it says otherwise. H stands for `TAF EGLL 091700Z 0918/1018 24010KT 9999 SCT030`.

### Bug: the chart shows the earlier runway, weather or figure through a short change
With this desk's file:

    visibility 1500 m
    tailwind 10 kt
    avoid TS FZRA
    [EGLL]
    runway 09L 089
    runway 27R 269

1. **Runway.** The code is `H FM101700 09015KT 9999 SCT030`. The last hour's runway is 09L, as the reading says, and NOTES.md says that this row has "the runway of the wind that prevails as the hour begins". The chart has 27R to the end, unshaded, though 27R then has a 15 kt tailwind against a limit of 10. Hours doesn't name the runway.

       UTC        18  20  22  00  02  04  06  08  10  12  14  16
       Runway     27R·············································

2. **Weather.** The code is `TAF EGLL 091700Z 0918/1018 24010KT 9999 -RA SCT030 FM100600 24010KT 3000 SHSN BLSN SCT030 FM101000 24010KT 9999 SCT030`. The rain ends at 06:00, and four hours of snow follow, as Hours says. The chart has light rain until 10:00, and no snow.

       UTC        18  20  22  00  02  04  06  08  10  12  14  16
       Weather    -RA·····························

   Weather to avoid goes the same way. With `TSRA` for `-RA`, `FZRA` for `SHSN BLSN` and `FM100800` for `FM101000`, two hours of freezing rain are drawn as more of the thunderstorm.

3. **Worst figure.** The code is `TAF EGLL 091700Z 0918/1018 24010KT 1400 BR SCT030 TEMPO 1017/1018 0100 FG`. The last hour's worst visibility is 100 m, and SPEC.md says that the worst is drawn for each hour. The chart has 1400 throughout.

        at worst  1400░░░░░░░░░░░░░░░░░░░░░░░░░░░░░░░░░░░░░░░░░░░░

A test shows that leaving out a figure that doesn't fit is deliberate. But these hours should not look like more of what came before, and neither the chart, the help, README.md nor NOTES.md warns that they can. The verdict, the row of limits and the reading are right.

### For the owner to decide
README.md or NOTES.md names each of these gaps, or allows it. I saw each one, and each could hurt a user. The worst is first.

1. **Should a mistyped change after a remark be a mistake?** `H RMK NXT FCST BY 100000Z TEMPO1002/1004 0200 FG` is "Within limits" with no problem, against `visibility 1500 m`, though rule 9 says that a remark never hides a change. So are `FM100200Z`, `FM 100200`, `FM1002`, `BECMG1002/1004`, `PROB 30` and `PROB30TEMPO` as the heading. So is a whole second forecast, with 1/4SM and no changes, below a remark that has no `=`.
2. **Should an airport that the desk's file doesn't name get a caution?** With `visibility 1500 m` for all and `visibility 3000 m` under `[EGLL]`, a forecast of 2000 m with the slip `EGKL` is "Within limits".
3. **Should a wind that turns in a BECMG be tested on the way?** `27024KT … BECMG 1002/1004 09024KT` is "Within limits" with `crosswind 15 kt` and just runways 09L and 27R. Unless it drops as it turns, that wind blows straight across both.
4. **Should saving ask before it drops text below the divider?** A note that was added at the end of a saved file is gone after opening it and pressing Ctrl-S, and the screen says only "Saved, with its reading."
5. **Should unsaved code outlast the terminal?** Closing it loses all that was typed since the last save.
6. **Should a correction keep an old forecast's month?** Without `--month`, on 9 January, typing `=` in a forecast that was saved for 9 December moves it to 9 January. One for 20 November moves to 20 January if it's saved once with the Z missing from its time of issue, and then mended. The title shows the new month, but there's no caution.
7. **Should CAVOK and NSC meet a ceiling limit above 5000 ft?** NSC is "Within limits" against `ceiling 6000 ft`.

The last ticket settled that a runway's heading isn't checked against its name. So with the slip `runway 27R 089`, `09020KT` is "Within limits" against `tailwind 5 kt`.

## 9 January 2027, at eea585e
The code is as it was at the review above, so its bug and questions still stand. I read the code again, and typed into the built program to try what that review didn't:
- Quitting after a save that was refused or failed, and after the forecast or the desk's file had changed.
- 64 keys, each in the code and at both questions. F1, F2 and capitals as other terminals send them, and resizing at a question.
- Cutting, putting back and undoing, and pasting tabs and control characters.
- Paging through long readings and lists of crossings, and which cause a crossing names where changes overlap.
- The forms of the command line, months from year 0 to 9999, and a file's permissions.
- Opening the wrong file, such as 500 forecasts or 100 KB of prose, and a desk's file of 6,000 airports. No key took more than about 0.1 s.

I found one bug, which loses work, and no wrong verdict. The screen, the month and H are as above, and the desk's file is `visibility 1500 m`.

### Bug: quitting doesn't ask after a save that didn't happen, if the code was saved once before
Rule 7 of NOTES.md says that "quitting never discards my work without asking". In both cases below, the program has just found that the file doesn't hold her code, so the editor has the only copy. The title should say "(not saved)", and Ctrl-Q should ask. Instead, the title is that of a saved forecast, and Ctrl-Q ends the program at once, with status 0 and nothing printed.

1. **A colleague's version replaces hers.**
   - She and a colleague both open a file that holds H.
   - She types ` TEMPO 1002/1004 0200 FG`, and presses Ctrl-S.
   - The colleague types `=`, and presses Ctrl-S and Ctrl-O.
   - She presses Ctrl-S, and sees "Someone else has changed this file". She presses Escape to go back, and then Ctrl-Q.

   Her fog is gone, and the file says "Within limits for the whole validity." She had declined to overwrite their version, but was never asked about discarding her own. Ctrl-C twice at that question does the same.

2. **The save fails.** She types H into `d/f.taf` and saves it, and then the folder `d` is removed. Ctrl-S says `Not saved: "d/f.taf": no such file or folder`. Ctrl-Q quits without asking, and the forecast is nowhere.

### For the owner to decide
README.md or NOTES.md allows each of these, or could be read so. I saw each one, and each could hurt a user. The worst is first.

1. **Should "save and quit" show a verdict that the save has changed?** She adds ` TEMPO 1002/1004 2000 BR` to H, and the screen says "Within limits". The desk raises its limit to `visibility 3000 m`, and she presses Ctrl-Q and Y. The saved reading crosses the limits, but the program closes and prints nothing, so the last verdict that she saw is "Within limits". It's the same if the desk's file has become unusable, though README.md says that the screen then says why.
2. **Should opening a file warn that its reading is out of date?** Save `H TEMPO 1002/1004 2000 BR`, change `2000 BR` to `0200 FG` in another editor, and open it again. The screen says "Crosses limits", the title is that of a saved forecast, and Ctrl-Q doesn't ask. The file keeps the fog above "Within limits for the whole validity." An old reading also stays if the desk raises its limit.
3. **Should a crossing be called a 30% chance when more than that is forecast?** `H FM100200 24010KT 1200 BR SCT030 PROB30 1002/1006 0400 FG FM100600 24010KT 9999 SCT030` has just one crossing, "visibility 400 m, below 1500 m (30% chance)". The list doesn't say that the prevailing 1200 m is below the limit for all four hours, though the chart shades it. With `H TEMPO 1002/1006 0400 FG PROB30 1002/1005 0400 FG`, three of the TEMPO's four hours are listed only as a 30% chance.
4. **Should a plain N discard work?** Ctrl-Q is next to Ctrl-W, which cuts a group. If she hits it by mistake and types on with `BKN008`, the N answers the question, and all that's unsaved is lost. The question about overwriting takes Ctrl-O so that typing on can't answer it.
