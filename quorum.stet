// Coordinates versioned reads and writes across replicas in several zones.

pub module

import ./ballots
import ./clusters
import ./levels
import ./messages
import ./records
import ./replicas

must only panic explicitly

pub type Replica = clusters.Replica
pub type Cluster = clusters.Cluster
pub type ClusterError = clusters.ClusterError

pub type Level = levels.Level
pub type Need = levels.Need
pub type LevelError = levels.LevelError
pub type Shortfall = ballots.Shortfall

pub type Record = records.Record
pub type Fingerprint = records.Fingerprint

pub type RequestId = messages.RequestId
pub type Message = messages.Message
pub type Ask = messages.Ask
pub type Reply = messages.Reply
pub type Answer = messages.Answer

pub type Response = replicas.Response
pub type MemoryReplica = replicas.MemoryReplica
