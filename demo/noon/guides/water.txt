DRILL ONLY. Safe water after a flood.
Treat every well and tap as unsafe until a health worker has checked it.
Let cloudy water settle, and pour it through a clean cloth.
Bring it to a rolling boil for at least two minutes, and let it cool.
Keep it in a clean container with a lid.
Pakuluan ang tubig bago inumin. Boil water before you drink it.
