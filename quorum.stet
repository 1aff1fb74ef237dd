// Coordinates versioned reads and writes across replicas in several zones.

pub module

import ./records

must only panic explicitly

pub type Record = records.Record
pub type Fingerprint = records.Fingerprint
