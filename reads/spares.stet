// Which spares a lean read asks.
part of reads

// Asks for the fingerprints of the spares that the read now needs, which is usually none.
fn Read.ask_spares(edit self) -> List<Message> {
  proved require @is_lean and @is_short_if_idle()
  claim @has_same_knowledge(old self) and @has_asked(old self, result)
  claim every message in result {
    (old self).is_for_spare(message) and (old self).has_lost_a_pick()
  }

  claim every message in result { (old self).is_unasked(message.to) }
  claim @sends_anew(old self, result)
  claim every at, peer in old @peers { peer.status is :spare or @peers[at] == peer }
  claim result.size == 0 or @peers.any(peer => peer.is_awaited())
  claim if (old @peers).any(peer => peer.status is :spare) { @peers.any(peer => peer.is_awaited()) }

  needed = @needed_spares()
  var messages = List<Message>()
  for at in 0..@peers.size {
    invariant every later in at..@peers.size { @peers[later] == (old @peers)[later] }

    if @peers[at].status is :spare and needed[at] {
      prove not (old self).is_done_with(@request.message(at, :send_fingerprint))
      @peers[at].status = :awaiting_fingerprint
      messages.push(@request.message(at, :send_fingerprint))
    }
  }

  messages
}

// Has a true vote for each spare that makes up for the replicas that can no longer confirm.
fn Read.needed_spares(self) -> List<Bool> {
  proved require @is_lean and @is_short_if_idle()
  spec is_any_needed = any at, peer in @peers { peer.status is :spare and result.get(at) == true }
  claim result.size == @peers.size
  claim if is_any_needed { @has_lost_a_pick() }
  claim if @peers.any(peer => peer.status is :spare) {
    is_any_needed or @peers.any(peer => peer.is_awaited())
  }

  best = @best?.fingerprint
  may_get_newer = @peers.any(peer => peer.status is :awaiting_fingerprint | :awaiting_record(_))
  hopeful = @peers.map(peer => peer.is_hopeful(best, may_get_newer))
  spares = @peers.map(peer => peer.status is :spare)
  var needed = @request.ballot.top_up(hopeful, spares)
  prove if @request.ballot.needs_more_than(hopeful) { @has_lost_a_pick() } by {
    a_pick_is_lost(self, hopeful)
  }

  // The level may hang on a replica that reported a newer record and dropped out. Any spare could
  // have that record, even one that counts toward no unmet need.
  if needed == hopeful
      and not @peers.any(peer => peer.is_awaited())
      and spares.find(true) is some(at) {
    needed[at] = true
  }

  needed
}

// Whether a lean read has asked the replica, and needs no spare in its place yet. If it dropped out
// with a newer record than `best`, it will confirm that one should another replica send it.
fn Peer.is_hopeful(self, best: Fingerprint?, may_get_newer: Bool) -> Bool {
  @status is not (:spare | :absent)
    or @confirms(best)
    or (may_get_newer and @report is some(report) and is_older(best, report.first))
}
