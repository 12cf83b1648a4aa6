# idtrack
A Stet package that scores an object tracker against reference paths.
