# fleet

A durable placement store for several schedulers that share one fleet of hosts.
