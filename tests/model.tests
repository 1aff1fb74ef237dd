// A slow, plain model of what a request needs, which shares no code with the package. A replica's
// zone is the first letter of its name.
import quorum { Coordinator, Level, Need, Record, Shortfall, Side, Step }
import random
import ./helpers { cluster_of, move_of }

pub type Kind = on_old | on_new | on_move | handover

// The clusters of a move, and which of them a request is made on. Only a read can be lean.
pub data Plan { before: List<Text>, after: List<Text>, kind: Kind, is_lean: Bool = false }

// Draws a move between any two clusters of these names.
pub fn Plan.draw(edit rng: random.Rng, names: [Text]) -> Plan {
  before = some_of(edit rng, names, always: [names[rng.below(names.size)]])
  after = some_of(edit rng, names, always: [names[rng.below(names.size)]])
  Plan { before, after, kind: :on_move }
}

// Draws a move whose clusters are sure to have certain replicas, such as those that a level needs.
pub fn Plan.draw_with(edit rng: random.Rng, names: [Text], in_old: [Text], in_new: [Text]) -> Plan {
  before = some_of(edit rng, names, always: in_old)
  after = some_of(edit rng, names, always: in_new)
  Plan { before, after, kind: :on_move }
}

// Picks some of the names, in any order, but always these ones.
fn some_of(edit rng: random.Rng, names: [Text], always: [Text]) -> List<Text> {
  var picked = names.filter(name => always.has(name) or rng.chance(0.6))
  rng.shuffle(edit picked)
  picked
}

pub fn Plan.joiners(self) -> List<Text> { @after.filter(name => not @before.has(name)) }

pub fn Plan.everyone(self) -> List<Text> {
  match @kind {
    :on_old => @before
    :on_new => @after
    :on_move | :handover => @before + @joiners()
  }
}

pub fn Plan.members(self, side: Side?) -> List<Text> {
  match side {
    none => @everyone()
    :old_cluster => @before
    :new_cluster => @after
    :joiners => @joiners()
  }
}

// How many of these replicas count toward the need.
pub fn Plan.count(self, side: Side?, need: Need, voters: [Text]) -> Int {
  @members(side).count(name => voters.has(name) and name.starts_with(need.zone else ""))
}

// What's missing if just these replicas confirm.
pub fn Plan.shortfalls(self, level: Level, voters: [Text]) -> List<Shortfall> {
  var wanted = List<(Side?, Need)>()
  sides: List<Side?> = if @kind is :on_old | :on_new {
    [none]
  } else {
    [:old_cluster, :new_cluster]
  }

  for side in sides {
    for need in needs_of(level, @members(side)) { wanted.push((side, need)) }
  }

  if @kind is :handover {
    wanted.push((:joiners, Need { zone: none, count: @joiners().size }))
  }

  wanted
    .map(((side, need)) => Shortfall { need, available: @count(side, need, voters), side })
    .filter(short => short.available < short.need.count)
}

pub fn Plan.is_met(self, level: Level, voters: [Text]) -> Bool {
  @shortfalls(level, voters).is_empty()
}

pub fn Plan.accepts(self, level: Level) -> Bool { @is_met(level, @everyone()) }

// Goes through the candidates, and takes each that counts toward a need which those already taken
// don't yet meet.
pub fn Plan.pick(self, level: Level, already: [Text], candidates: [Text]) -> List<Text> {
  var picked = List<Text>()
  for name in candidates {
    unmet = @shortfalls(level, already + picked)
    if unmet.any(short => @count(short.side, short.need, [name]) == 1) { picked.push(name) }
  }

  picked
}

// Begins a write of the record, or a read or handover if there's none.
pub fn Plan.begin(
  self,
  edit coordinator: Coordinator,
  key: [u8],
  writes: Record?,
  level: Level,
) -> Step {
  if @kind is :on_old | :on_new {
    cluster = cluster_of(@everyone().join(" "))
    if @is_lean { return coordinator.lean_read(cluster, key, level) }
    record = writes else return coordinator.read(cluster, key, level)
    return coordinator.write(cluster, key, record, level)
  }

  move = move_of(@before.join(" "), @after.join(" "))
  if @is_lean { return coordinator.lean_read_on_move(move, key, level) }
  if writes is some(record) { return coordinator.write_on_move(move, key, record, level) }
  if @kind is :handover { return coordinator.hand_over(move, key, level) }
  coordinator.read_on_move(move, key, level)
}

fn needs_of(level: Level, names: [Text]) -> List<Need> {
  match level {
    :one => [Need { zone: none, count: 1 }]
    :at_least(count) => [Need { zone: none, count }]
    :quorum => [Need { zone: none, count: (names.size + 2) / 2 }]
    :all => [Need { zone: none, count: names.size }]
    :local_one(zone) => [Need { zone, count: 1 }]
    :local_quorum(zone) => [majority_of(zone, names)]
    :each_quorum => Set.of(names.map(name => copy name.first_bytes(1)))
      .keys()
      .map(zone => majority_of(zone, names))
    :per_zone(counts) => counts.map(((zone, count)) => Need { zone, count })
  }
}

fn majority_of(zone: Str, names: [Text]) -> Need {
  Need { zone, count: (names.count(name => name.starts_with(zone)) + 2) / 2 }
}
