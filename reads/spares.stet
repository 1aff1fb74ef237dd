// Which spares a lean read asks.
//
// failures.stet asks who could confirm at best, and this asks whom the read can rely on for now. A
// failure is final and reports its counts, so it includes the spares, and tries each record apart.
// Here the spares are left out, since they're what is being chosen. And one rough count for all
// records will do: it's made again at each step, so hoping too much only puts off asking a spare.
// Using either count for the other's job would change when a read fails, or whom it asks.
part of reads

// Asks for the fingerprints of the spares that the read now needs, which is usually none.
fn Read.ask_spares(edit self) -> List<Message> {
  proved require @is_lean and @is_short_if_idle()
  claim @has_same_knowledge(old self) and @has_asked(old self, result)
  claim every message in result {
    (old self).is_for_spare(message) and (old self).has_lost_a_pick()
  }

  claim every message in result { (old self).is_unasked(message.to) }
  claim @sends_anew(old self, result)
  claim every at, peer in old @peers { peer.status is :spare or @peers[at] == peer }
  claim result.size == 0 or @peers.any(peer => peer.is_awaited())
  claim if (old @peers).any(peer => peer.status is :spare) { @peers.any(peer => peer.is_awaited()) }

  needed = @needed_spares()
  var messages = List<Message>()
  for done, at in needed {
    invariant every other, peer in @peers {
      peer == (old @peers)[other] or needed[..done].has(other)
    }

    invariant messages.size == done
      and every i, message in messages { message == @request.message(needed[i], :send_fingerprint) }

    prove not (old self).is_done_with(@request.message(at, :send_fingerprint))
    @peers[at].status = :awaiting_fingerprint
    messages.push(@request.message(at, :send_fingerprint))
  }

  messages
}

// The positions of the spares to ask now. There are two reasons to ask one.
fn Read.needed_spares(self) -> List<Int> {
  proved require @is_lean and @is_short_if_idle()
  claim @are_spares(result)
  claim result.is_empty() or @has_lost_a_pick()
  claim if @peers.any(peer => peer.status is :spare) {
    not result.is_empty() or @peers.any(peer => peer.is_awaited())
  }

  stand_ins = @stand_ins()
  if stand_ins.is_empty() { @next_to_search() } else { stand_ins }
}

// The spares that make up for the replicas that can no longer confirm.
fn Read.stand_ins(self) -> List<Int> {
  proved require @is_lean
  claim @are_spares(result)
  claim result.is_empty() or @has_lost_a_pick()

  best = @best?.fingerprint
  may_get_newer = @peers.any(peer => peer.status is :awaiting_fingerprint | :awaiting_record(_))
  hopeful = @peers.map(peer => peer.is_hopeful(best, may_get_newer))
  prove if @request.ballot.needs_more_than(hopeful) { @has_lost_a_pick() }

  spares = @peers.map(peer => peer.status is :spare)
  topped_up = @request.ballot.top_up(hopeful, spares)
  var positions = List<Int>()
  for at, is_spare in spares {
    invariant @are_spares(positions) and every done in positions { done < at and topped_up[done] }

    if is_spare and topped_up[at] { positions.push(at) }
  }

  positions
}

// A read with no stand-in to ask and nobody to wait for hangs on a replica that reported a newer
// record and dropped out. Any spare could have that record, even one that counts toward no unmet
// need, so the read searches them one at a time.
fn Read.next_to_search(self) -> List<Int> {
  proved require @is_lean and @is_short_if_idle()
  claim @are_spares(result)
  claim result.is_empty() or @has_lost_a_pick()

  if @peers.any(peer => peer.is_awaited()) { return [] }
  proof a_pick_is_lost(self, @peers.map(peer => peer.status is :idle))
  at = @peers.find_where(peer => peer.status is :spare) else return []
  [at]
}

// Whether a lean read has asked the replica, and needs no spare in its place yet. If it dropped out
// with a newer record than `best`, it will confirm that one should another replica send it.
fn Peer.is_hopeful(self, best: Fingerprint?, may_get_newer: Bool) -> Bool {
  @status is not (:spare | :absent)
    or @confirms(best)
    or (may_get_newer and @report is some(report) and is_older(best, report.first))
}
