# Notes

## Rules that must always hold
1. A temporary change never alters the conditions that follow it.
2. During a gradual change, the worse of the old and new conditions is tested against the limits.
3. Periods that cross midnight or a month's end keep their exact length.
4. Nothing that I state is missed. If it crosses a limit for even a minute, that hour is marked, and the crossing is never listed as less certain than I forecast it.
5. No overlapping or out-of-range period goes unreported.
6. A remark never hides a change.
7. Rounding never hides a crossing, or makes one up.
8. A forecast is never called within limits if it has a mistake, is cancelled or missing, or has no limits to compare with. A limit that couldn't be tested is never called met.
9. "Within limits" means that every wind stated for any minute has one runway that meets both limits at once, and that no weather to avoid is stated.
10. What I save comes back exactly as I typed it, with a reading of that same text. Quitting never discards my work without asking, and typing on never says yes to that.
11. A saved reading is never called within limits against anything but the desk's file as it was at that save, and trouble with that file never stops me saving my code.
12. The chart never draws a different figure, runway or weather as more of the one before.
13. The short list is about the text that's in the editor now. Its hours are lines of the full list, in the same order, with one wherever a mark begins or ends. Switching lists never changes my code or its verdict.

## Other rules
The code
- The code is the ICAO aerodrome forecast (TAF), with the statute miles that North America uses.
- The header needs an airport, a time of issue and a validity. TAF, AMD, COR and the closing = are optional.
- `CNL` straight after the validity cancels the forecast, and `NIL` straight after the time of issue says that there is none, and needs no validity. There are no hours, and the verdicts are "Cancelled" and "No forecast". Only a remark and = may follow. Any mistake still makes it a draft with mistakes, and either word is a mistake anywhere else outside a remark.
- TX and TN groups are explained, and don't affect the hours. One whose time is outside the validity is a mistake, but either end of it will do.
- The opening conditions and each FM need wind, visibility and cloud. An FM ends any weather that it doesn't repeat, and the cloud of any change replaces all layers.
- Wind shear, as `WS020/08045KT`, may come once in the opening conditions and once in each FM, at any place among their groups. Elsewhere it's a mistake. It's no surface wind, and alters no hour.
- After the header, `RMK`, `AMD NOT SKED` or `AMD LTD TO` begins a remark, which runs to the = or the end. The reading copies it, on one line. It alters no hour, and doesn't make the forecast an amended one.
- A BECMG, TEMPO, PROB30, PROB40 or FM with six digits ends a remark and is a mistake, but that change is still drawn and tested. Such a word ends it even in small letters or with a sign against it, though then it can't be read. Any other word, such as `TEMP0`, is the remark's own.
- Groups or cloud layers in an unusual order are a caution. An element that's stated twice is a mistake, and the first counts.
- Typed and pasted letters become capitals.

Times
- The month of issue is `--month` if that's given, or else the saved one while the day of issue is unchanged, or else found from today's date in UTC. Edited code whose day of issue is yesterday's, today's or tomorrow's is a new forecast, and doesn't keep the saved month. So correcting an old forecast on one of those days moves it to the present month, unless `--month` is given.
- A day number more than 15 from today's, or in the forecast from the issue's, is in the neighboring month. A day that this month doesn't have is a mistake.
- A period includes its start and not its end. Hour 24 can only end one.
- A validity of more than 30 hours, or one that's over at the time of issue, is a mistake. One that begins more than 24 hours after the issue is a caution, and so is a BECMG of more than 4 hours.
- A validity that began more than an hour before the issue is a caution, unless it's a mistake already or the forecast is AMD, COR or CNL.
- An FM has to be strictly inside the validity, and no period may run across one. FM and BECMG have to be written in order of time, though two that overlap are reported only for that.
- A TEMPO or PROB that ends at or before an FM written above it, or begins at or after an FM written below it, is a mistake in the one that's written later, which names the other. It's still applied at its own times. Among TEMPO, PROB and BECMG, only two BECMGs have to be in order.
- A change has one problem for each way in which it clashes with earlier ones. That names the first ten of them, and counts the rest.
- Two changes of the same kind that overlap and state the same element are a mistake. Any other overlap without an FM, such as a PROB30 inside a TEMPO, is a caution.
- A forecast with mistakes is still drawn as far as it can be read, with its changes in order of time. A change whose heading can't be read is left out, with all of its groups.

Limits
- During a gradual change, the old conditions prevail until its period ends.
- A figure that equals its limit is allowed.
- The ceiling is the lowest BKN, OVC or VV layer. `VV///` counts as 0 ft, and CAVOK, NSC and SKC as no ceiling.
- No visibility but `M1/4SM` may begin with M.
- A wind with no gust is tested against the gust limit too.
- The limits are read at the start, where a line that can't be understood stops the program, with its number. Any kind of line break ends a line.
- A save reads them again even if it then fails, and the screen uses them from then on. If the file can't be read or understood then, or isn't an ordinary file, the reason has any bad line's number, and there are no limits until a later save reads it.

Runways
- `crosswind` and `tailwind` are written like the wind limit.
- `runway 27L 271` comes only under an airport, with a name (01 to 36, perhaps with L, C or R) and a true heading (001 to 360). A name may come once for each airport. Runways alone are no limit.
- A headwind is no tailwind. A crosswind or tailwind that has no limit is given in knots, and never makes a runway unusable.
- A wind's runway is the usable one that points most nearly into it, or the nearest of all if none is usable. Ties, VRB and a calm take the first in the file. A calm is any wind of 00 with no gust, whatever its direction.
- Each stated wind is tested by itself, so a TEMPO may use another runway.
- If a crosswind or tailwind limit applies and the airport has no runways, unmarked hours show `?`. The reading says that crosswind and tailwind weren't tested, whatever the verdict, unless the forecast is CNL or NIL.

Weather to avoid
- `avoid` lists one or more weather groups, with no `-` or `VC`. An entry may be repeated in its line.
- A group may have an entry's parts in any order. Parts of different groups don't add up, so `FZFG RA` isn't `FZRA`.
- Weather counts while it prevails, until the end of a BECMG that replaces it, and throughout any change that states it.

The list of crossings
- A line runs unbroken while its cause and its figure, wind or weather group last. Each wind or weather group is listed once at any moment.
- Of two equally bad figures with one cause, the one that's listed is that of the change that ends first.
- Of crossings that begin together, those of visibility, ceiling, wind and gust come first, with each measure's most certain first. Then come the winds and weather that prevail, and then the others, in the order in which their changes end.

The screen
- The caret and the reading say so if no runway is usable for a wind. At the caret, a problem with the group comes first.
- The Runway row is for the wind that prevails as the hour begins, but is shaded if any wind stated in the hour has no usable runway. The Weather row names just the groups that cross if there's no room for all. The code gives up a line for each of those rows.
- A stretch in the chart lasts while its label, color and shading do. A label fits only if there's room for some of its bar, dots or shading after it. A stretch of no weather is blank, and has no `*`.
- In Hours, the last column begins with `!RWY` for a wind with no usable runway, and then the weather to avoid, as `!TSRA`. The mark comes first so that a narrow screen can't cut it off.

The short list of hours
- After F2, each list begins at its top. At a question, F2 does nothing.
- The program starts with the full list, and the choice lasts until it quits.
- Figures are compared as the list writes them, and the order of the weather groups doesn't count.
- In its closing line, midnight is hour 00 of the next day. With no hours, there's no such line.

Saving
- A draft with mistakes can be saved, and its reading begins by saying so.
- Text that was added below the divider before the file was opened is dropped without asking. A file with no divider is all code. Its lines may end in LF, CR LF or CR, and are saved with LF.
- If someone else has changed the file since it was opened, saving asks before replacing it. Only Ctrl-O says yes, so typing on can't answer.
- Once a save has been refused or has failed, the code counts as unsaved until a save succeeds, whatever is edited or undone. So the title says "(not saved)", and quitting asks.
- When Y finds this airport's limits changed, the editor stays open even if the verdict is the same. Any difference in what the reading lists under Limits and Runways is a change, even of order.
- Ctrl-C is the same as Ctrl-Q. At a question, Ctrl-C and Ctrl-Z go back, as Escape does.
- After a signal, unsaved code is printed and the file is left alone.
