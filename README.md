# Benchmark Creep Watch

`creepwatch` keeps benchmark history for each machine, and catches both sudden slowdowns and the
slow creep that comparing neighboring runs would miss.
