# A top-of-rack switch whose links pause storage traffic, at priority 3, and let the rest flow
max-frame 1518
ports 1-40 10G lossless delay=2us priorities=3   # servers
ports 41-48 25G lossless delay=2us priorities=3  # storage
