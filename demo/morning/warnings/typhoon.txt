DRILL ONLY. Typhoon bulletin 7, 5:00 AM.
The typhoon is 310 km east of Virac, and moving west at 20 km/h.
Signal No. 2: Catanduanes, Albay and Sorsogon.
Landfall is expected tonight. Keep all boats ashore.
Maghanda sa paglikas. Prepare to evacuate.
