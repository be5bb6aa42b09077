# turnwise
A Stet package that finds cheapest routes when some sequences of edges are banned or cost extra, and some zones are closed to through traffic.
