# Sketches of some northern constellations. x grows to the right, and y upward.
# The pen goes from star to star, and lifts at a slash.
Cassiopeia: -7,3.6 -3.6,0.3 0,0.7 2.2,-3.4 6.1,-0.3
Cepheus: 0,0 8.4,3.6 5.6,11.6 -4.8,20.4 -3.9,8.3 0,0 / 5.6,11.6 -3.9,8.3
Northern Cross: -3.4,5.1 0,0 11.6,-11.6 / 6.6,5.2 0,0 -5,-6.1
