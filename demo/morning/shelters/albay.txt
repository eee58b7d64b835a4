DRILL ONLY. Evacuation centers in Albay.
Daraga; North Central School; room for 600; water, clinic
Guinobatan; Community College; room for 450; water
Legazpi; City Sports Center; room for 2000; water, clinic, generator
Ligao; West Central School; room for 500; water
Tabaco; National High School; room for 1200; water, generator
Tiwi; Municipal Gym; room for 300; bring your own water
