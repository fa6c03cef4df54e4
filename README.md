# Satellite imaging plan drafts
A planning server that fits picture requests into a satellite's timeline.
