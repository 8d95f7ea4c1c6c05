# How Many Licenses Are Enough

An HTTP service that rebuilds simultaneous software use from license servers' logs, and replays it to show who would be turned away with fewer seats.
