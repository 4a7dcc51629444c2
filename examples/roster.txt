# One student on each line.
ann
bo
carla
