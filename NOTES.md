# Notes

## Open questions
- Should the chart have a `*` where only the color or the shading changes? The ticket doesn't say what a stretch is. The chart repeats the label there if it fits, so it now has a `*` if it doesn't, though the figure or the runway is the same as before.

## Rules that must always hold
1. A temporary change never alters the conditions that follow it.
2. During a gradual change, the worse of the old and new conditions is tested against the limits.
3. Periods that cross midnight or a month's end keep their exact length.
4. Nothing that I state is missed: if it crosses a limit for even a minute, that hour is marked.
5. No overlapping or out-of-range period goes unreported.
6. A forecast with a mistake, or with no limits to compare with, is never called within limits.
7. What I save comes back exactly as I typed it, with a reading of that same text. Quitting never discards my work without asking, and typing on never says yes to that.
8. A saved reading is never called within limits against anything but the desk's file as it was at that save, and trouble with that file never stops me saving my code.
9. A remark never hides a change.
10. A cancelled or missing forecast is never called within limits.
11. "Within limits" means that every wind stated for any minute has one runway that meets both limits at once, and that no weather to avoid is stated.
12. Rounding never hides a crossing, or makes one up.
13. A limit that couldn't be tested is never called met.
14. Every hour's line in the short list is a line of the full list, in the same order, and is about the text that's in the editor now.
15. F2 never changes my code or its verdict.
16. No crossing is listed as less certain than I forecast it.
17. The chart never draws a different figure, runway or weather as more of the one before.
18. The short list has a line wherever a mark begins or ends.

## Other rules
The code
- The code is the ICAO aerodrome forecast (TAF), with the statute miles that North America uses.
- The header needs an airport, a time of issue and a validity. TAF, AMD, COR and the closing = are optional.
- `CNL` straight after the validity cancels the forecast, and `NIL` straight after the time of issue says that there is none, and needs no validity. There are no hours, and the verdicts are "Cancelled" and "No forecast". Only a remark and = may follow. Any mistake still makes it a draft with mistakes, and either word is a mistake anywhere else outside a remark.
- TX and TN groups are explained, and don't affect the hours.
- The opening conditions and each FM need wind, visibility and cloud. An FM ends any weather that it doesn't repeat. Other changes replace only the elements that they state, and their cloud replaces all layers.
- Wind shear, as `WS020/08045KT`, may come once in the opening conditions and once in each FM, at any place among their groups. Elsewhere it's a mistake. It's no surface wind, and alters no hour.
- After the header, `RMK`, `AMD NOT SKED` or `AMD LTD TO` begins a remark, which runs to the = or the end. The reading copies it, on one line. It alters no hour, and doesn't make the forecast an amended one.
- A BECMG, TEMPO, PROB30, PROB40 or FM with six digits ends a remark and is a mistake, but that change is still drawn and tested. Such a word ends it even in small letters or with a sign against it, though then it can't be read. Any other word, such as `TEMP0`, is the remark's own.
- Groups or cloud layers in an unusual order are a caution. An element that's stated twice is a mistake, and the first counts.
- Typed and pasted letters become capitals.

Times
- The month of issue is `--month` if that's given, or else the saved one while the day of issue is unchanged, or else found from today's date in UTC. Edited code whose day of issue is yesterday's, today's or tomorrow's is a new forecast, and doesn't keep the saved month. So correcting an old forecast on one of those days moves it to the present month, unless `--month` is given.
- A day number more than 15 from today's, or in the forecast from the issue's, is in the neighboring month. A day that this month doesn't have is a mistake.
- A period includes its start and not its end. Hour 24 can only end one.
- A validity of more than 30 hours, or one that's over at the time of issue, is a mistake. One that begins more than 24 hours after the issue is a caution, and so is a BECMG of more than 4 hours.
- A validity that began more than an hour before the issue is a caution, unless it's a mistake already or the forecast is AMD, COR or CNL.
- An FM has to be strictly inside the validity, and no period may run across one. FM and BECMG have to be written in order of time, though two that overlap are reported only for that.
- A TEMPO or PROB that ends at or before an FM written above it, or begins at or after an FM written below it, is a mistake in the one that's written later, which names the other. It's still applied at its own times. Among TEMPO, PROB and BECMG, only two BECMGs have to be in order.
- A change has one problem for each way in which it clashes with earlier ones. That names the first ten of them, and counts the rest.
- Every overlap is reported. Two changes of the same kind that overlap and state the same element are a mistake. Any other overlap without an FM, such as a PROB30 inside a TEMPO, is a caution.
- A forecast with mistakes is still drawn as far as it can be read, with its changes in order of time. A change whose heading can't be read is left out, with all of its groups.

Limits
- Everything that's stated is tested, even under TEMPO or PROB30.
- During a gradual change, the old conditions prevail until its period ends, and the worse of old and new is the worst.
- A figure that equals its limit is allowed. Units are converted exactly.
- The ceiling is the lowest BKN, OVC or VV layer. `VV///` counts as 0 ft, and CAVOK, NSC and SKC as no ceiling, which meets any limit.
- `M1/4SM` promises nothing, so it's tested as zero. No other visibility may begin with M.
- A wind with no gust is tested against the gust limit too.
- An hour's prevailing conditions are those as it begins. Both sides of an FM inside the hour count toward its worst.
- A crossing's causes rank from the most certain: prevailing, gradual change, temporary change, 40% chance, 40% chance of a temporary change, 30% chance, and 30% chance of a temporary change.
- At each moment, each cause's worst figure is listed if it crosses, unless a more certain cause has one as bad or worse. Of two equally bad figures with one cause, it's that of the change that ends first.
- A crossing's line runs unbroken while its figure and cause last. Lines for one measure that begin together come most certain first.
- An airport that has no heading in the desk's file, as when it's mistyped, gets the general limits and no runways.
- The limits are read at the start, where a line that can't be understood stops the program, with its number. Any kind of line break ends a line.
- They're read again at each save, even one that then fails, and the screen uses them from then on. If the file can't be read or understood then, or isn't an ordinary file, the screen and the reading say why, with any bad line's number. They compare with no limits until a later save reads it.

Runways
- `crosswind` and `tailwind` are written like the wind limit. An airport's own line replaces the general one.
- `runway 27L 271`, only under an airport, is one direction of landing: a name (01 to 36, perhaps with L, C or R) and a true heading (001 to 360). The opposite direction isn't implied, and the name isn't checked against the heading. A name may come once for each airport. Runways alone are no limit.
- A wind's gust, or else its speed, is split into crosswind and tailwind on each runway. A headwind is no tailwind, and VRB counts in full as both. Each figure is rounded up to a whole number in its limit's unit, or in knots if it has no limit.
- A runway is usable if it meets each of the two limits that is set. A wind with no usable runway crosses the limits.
- A wind's runway is the usable one that points most nearly into it, or the nearest of all if none is usable. Ties, VRB and a calm take the first in the file. A calm is any wind of 00 with no gust, whatever its direction.
- Each stated wind is tested by itself, so a TEMPO may use another runway. During a BECMG, the old and new winds are tested, and no direction between. Wind shear isn't tested.
- If a crosswind or tailwind limit applies and the airport has no runways, the other limits are still tested, and "Within limits" becomes "No runways for this airport". Unmarked hours show `?`. The reading says that crosswind and tailwind weren't tested, whatever the verdict, unless the forecast is CNL or NIL.

Weather to avoid
- `avoid` lists one or more weather groups, with no `-` or `VC`. An airport's own line replaces the general one whole. An entry may be repeated in its line.
- A weather group crosses the limits if it has all the two-letter parts of any one entry, in any order, at any intensity, nearby too. An entry with `+` matches only a group with `+`. Parts of different groups don't add up, so `FZFG RA` isn't `FZRA`.
- Weather counts while it prevails, until the end of a BECMG that replaces it, and throughout any change that states it.

Showing winds and weather
- Each wind or weather group that crosses is listed once at any moment, under its most certain cause. Of crossings that begin together, those of visibility, ceiling, wind and gust come first. Then come the winds and weather that prevail, and then the others, in the order in which their changes end.
- At the caret and in the reading, each surface wind has its runway and both figures, and says so if no runway is usable. At the caret, a problem with the group comes first.
- With runways, the chart has a row for the runway of the wind that prevails as the hour begins, shaded if any wind stated in the hour has none usable. With `avoid`, it has a row of the stated weather, shaded where that crosses, which names just the groups that cross if there's no room for all. The code gives up a line for each row.
- A stretch in the chart lasts while its label, color and shading do. A label fits only if there's room for some of its bar, dots or shading after it. A stretch of no weather is blank, and has no `*`.
- In Hours, the last column begins with `!RWY` for a wind with no usable runway, and then the weather to avoid, as `!TSRA`. The mark comes first so that a narrow screen can't cut it off.

The short list of hours
- F2 switches Hours between the full list and the short one, and shows Hours from any view. Each list then begins at its top. At a question, F2 does nothing.
- The program starts with the full list, and the choice lasts until it quits.
- The short list has the first hour, and each that differs from the hour before in a prevailing figure, the direction, a worst figure, its weather groups or its marks. Figures are compared as the list writes them, and the order of the weather groups doesn't count.
- It closes with the end of the validity, as `Sun 18 Validity ends.`, where midnight is hour 00 of the next day. With no hours, there's no such line.

Saving
- A draft with mistakes can be saved, and its reading begins by saying so.
- All that's below the file's divider is rewritten at each save, so text that was added there before the file was opened is dropped without asking. A file with no divider is all code.
- If someone else has changed the file since it was opened, saving asks before replacing it. Only Ctrl-O says yes, so typing on can't answer.
- Once a save has been refused or has failed, the code counts as unsaved until a save succeeds, whatever is edited or undone. So the title says "(not saved)", and quitting asks.
- At the question about quitting, Y saves and only Ctrl-D discards. N does nothing.
- Y quits once it has saved, unless that save finds this airport's limits changed or the desk's file newly unusable. Then the editor stays open and says why, even if the verdict is the same. Any difference in what the reading lists under Limits and Runways is a change, even of order.
- Ctrl-C is the same as Ctrl-Q. At a question, Ctrl-C and Ctrl-Z go back, as Escape does.
- After a signal, unsaved code is printed and the file is left alone, so closing the terminal loses it.
