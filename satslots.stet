// Schedules bursts from many terminals on a few shared satellite carriers.

pub module
