// Coordinates versioned reads and writes across replicas in several zones.

pub module
