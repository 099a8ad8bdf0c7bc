// Tracks a waste barge's tilt and depth, for a planning tool that's written in C.
