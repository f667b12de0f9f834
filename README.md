# satslots
A gateway scheduler that turns delayed backlog reports from island terminals into a burst plan
across shared satellite carriers, without granting the same bytes twice.
