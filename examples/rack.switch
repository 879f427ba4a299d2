# A top-of-rack switch
max-frame 1518
ports 1-40 10G                      # servers
ports 41-48 25G lossless delay=2us  # storage
