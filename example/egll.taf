TAF EGLL 311700Z 3118/0124 24010KT 9999 SCT030
  BECMG 3122/0101 VRB03KT 4000 BR BKN008
  TEMPO 0102/0106 0600 FG OVC002
  FM010930 27022G38KT 8000 -SHRA BKN025CB
  PROB30 TEMPO 0114/0118 28030G48KT TSRA=
