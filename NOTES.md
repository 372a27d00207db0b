# Notes

## Open questions
- **Which code?** SPEC.md names none. The program reads the ICAO aerodrome forecast (TAF), with the statute miles that North America uses.
- **What prevails during a gradual change?** SPEC.md says only what is tested. The old conditions are drawn as prevailing until the period ends, and the worse of old and new as the worst.
- **Is every overlap wrong?** Real forecasts often put a PROB30 inside a TEMPO. Every overlap is reported, but only one that contradicts itself is a mistake. The others are cautions.
- **Do unlikely conditions count?** Some airlines may disregard PROB30 or TEMPO. Here everything that is stated is tested, and each crossing names the change that causes it.

## Rules that must always hold
1. A temporary change never alters the conditions that follow it.
2. During a gradual change, the worse of the old and new conditions is tested against the limits.
3. Periods that cross midnight or a month's end keep their exact length.
4. Nothing that I state is missed: if it crosses a limit for even a minute, that hour is marked.
5. No overlapping or out-of-range period goes unreported.
6. A forecast with a mistake, or with no limits to compare with, is never called within limits.
7. What I save comes back exactly as I typed it, with a reading of that same text, and my work isn't discarded without my say.
