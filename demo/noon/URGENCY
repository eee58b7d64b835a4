# Anything that isn't listed is normal.
critical    warnings
urgent      shelters
background  tides
