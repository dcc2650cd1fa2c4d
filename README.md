# Scam Sightings Board

An HTTP service that links credit union employees' reports of suspicious messages into campaigns, and shares the security team's verdict with everyone who reported a piece.
