DRILL ONLY. Typhoon bulletin 8, 11:00 AM.
The typhoon has strengthened, and is 180 km east of Virac.
Signal No. 4: Catanduanes and Albay. Signal No. 3: Sorsogon.
A storm surge of over 3 m is expected along Albay Gulf.
Lumikas na ngayon. Evacuate now.
