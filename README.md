# Resume a kiln firing

`kiln check examples/glaze.txt` checks a schedule of ramps and soaks against the potter's limits.
