# Barge Load and Clearance

A TCP dialogue that tells a skipper how much a barge can carry past shallows and under bridges.
