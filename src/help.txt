Keys
  Ctrl-S save   Ctrl-Q quit   Ctrl-Z undo   Ctrl-R redo   Ctrl-G next problem
  Tab or Shift-Tab change this view, and Page Up or Page Down scroll it.
  F2 switches Hours between the full list and a short one, without repeats.
  Ctrl-K cuts to the line's end, Ctrl-W cuts a group, and Ctrl-Y puts it back.
The code
  TAF EGLL 091700Z 0918/1018   Airport, time of issue, validity (day and hour)
  CNL                          Straight after the validity: cancelled
  NIL                          Straight after the time of issue: no forecast
  24015G25KT  VRB03MPS         Wind: direction, speed and gust
  0800  9999  1 1/2SM  P6SM    Visibility, in meters or statute miles
  M1/4SM                       Less than 1/4 statute mile, tested as zero
  -RA  FZFG  +TSRA  NSW        Weather, or its end
  SCT020CB  BKN008  VV002  NSC Cloud, in hundreds of feet
  CAVOK                        10 km or more, no significant weather or cloud
  WS020/08045KT                Wind shear: hundreds of feet, and the wind there
  FM092130                     Immediate change, which replaces everything
  BECMG 0922/1001              Gradual change, which lasts
  TEMPO 1002/1006              Temporary change
  PROB30 1002/1006             A chance. Also PROB40, and either with TEMPO
  RMK  AMD NOT SKED            A remark, up to the = or the end. It alters no
  AMD LTD TO                   hour, and every change has to come before it
The chart
  Each measure has a row for what prevails as the hour begins, and one for the
  worst that's stated for any part of it. Its limit is on the right.
  Figures are in meters, feet and knots, unless they have another unit.
  * begins a stretch that has no room for its figure, runway or weather.
  Look those up in Hours, or in the Reading for a runway.
  A short change is B (BECMG), T (TEMPO), P (PROB), F (FM) or + (several).
  Runway is the prevailing wind's, and is shaded if any stated wind has none
  that's usable. Weather is all that's stated, shaded if it's to be avoided.
  ░ and X are beyond a limit, as is ! in the list of hours. There, !RWY is
  a wind with no usable runway, and !TSRA is weather to avoid.
  ? can't be judged, because there's a mistake, no limits or no runways.
The desk's file, which is read again at each save
  visibility 1500 m            The least that's allowed. Also ceiling 400 ft
  wind 30 kt                   The most. Also gust, and either in m/s
  crosswind 25 kt              One runway has to meet both of these, with the
  tailwind 10 kt               gust if there is one. VRB counts in full as both
  avoid TS FZRA +SN            A group with all the parts of an entry crosses,
                               even light or nearby. With + it has to be heavy
  [EGLL]                       An airport, whose lines replace the general ones
  runway 27L 271               One direction of landing, and its true heading
