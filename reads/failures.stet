// When a read fails.
part of reads

// The present replicas could all confirm a new enough record. If they're too few, absent ones can
// only help by a record that they vouched for, which may rule out others. So this lists who could
// confirm each such record, if the read has it or may yet be sent it. Of the latter, an absent
// replica's newest is the only one worth trying, since it rules out the fewest.
fn Read.alternatives_to(self, present: [Bool]) -> List<List<Bool>> {
  proved require present.size == @peers.size
  claim every votes in result { votes.size == @peers.size }
  claim if @is_settled() and not @peers.any(peer => peer.is_awaited() or peer.status is :spare) {
    every votes in result {
      votes == @peers.map(peer => peer.confirms(@best?.fingerprint))
    }
  }

  has_vouchers = @peers.any(peer => peer.status is :absent and peer.report is not none)
  if not has_vouchers or @request.ballot.is_met(present) { return [] }

  best = @best?.fingerprint
  var records: List<Fingerprint?> = [best]
  for lost in @peers {
    if lost.status is :absent
        and lost.report is some(report)
        and is_older(best, report.newest)
        and @peers.any(peer => peer.could_send(report.newest, best)) {
      records.push_unique(report.newest)
    }
  }

  records.map(record => @peers.map(peer => peer.could_confirm(record)))
}

// Whether the replica confirms this record, or could by answering or being repaired. What one said
// before it dropped out still counts.
fn Peer.could_confirm(self, record: Fingerprint?) -> Bool {
  if @status is :absent { @confirms(record) } else { not @is_ahead_of(record) }
}

// Whether the read may yet fetch this record from the replica. A write could bring it there at any
// time, but a replica never goes back.
fn Peer.could_send(self, record: Fingerprint?, best: Fingerprint?) -> Bool {
  match @status {
    :awaiting_fingerprint | :spare => true
    :awaiting_record(shown) => not is_older(record, shown)
    :idle => @is_ahead_of(best) and not is_older(record, @report?.newest)
    :awaiting_repair(_) | :absent => false
  }
}
