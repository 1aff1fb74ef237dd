// When a read fails. It must never fail while it could still succeed, so this counts everyone who
// might yet confirm, spares included. spares.stet says why it doesn't count in the same way.
part of reads

// The needs that are out of reach whichever record the read ends with. It fails if there are any.
fn Read.shortfalls(self) -> List<Shortfall> {
  spec confirmed = @peers.map(peer => peer.confirms(@best?.fingerprint))
  claim result.is_empty()
    or @request.ballot.needs_more_than(@peers.map(peer => peer.status is not :absent))
  claim if result.is_empty() and @has_run_out() {
    @request.ballot.is_met_by(@request.ballot.voters(confirmed))
  }

  // The replicas that are present could all confirm a new enough record.
  present = @peers.map(peer => peer.status is not :absent)
  has_vouchers = @peers.any(peer => peer.status is :absent and peer.report is not none)
  if not has_vouchers { return @request.ballot.shortfalls([present]) }
  proof more_votes_meet(@request.ballot, present, confirmed)
  if @request.ballot.is_met(present) { return [] }

  // An absent one can only help by a record that it vouched for, which may rule out others.
  var prospects = @possible_records().map(record => @peers.map(peer => peer.could_confirm(record)))
  prospects.push(present)
  @request.ballot.shortfalls(prospects)
}

// The record that the read has, and the newer ones that absent replicas vouched for and that it may
// yet be sent. Each one's newest is the only one worth trying, since it rules out the fewest.
fn Read.possible_records(self) -> List<Fingerprint?> {
  claim if @has_run_out() { result == [@best?.fingerprint] }

  best = @best?.fingerprint
  var records: List<Fingerprint?> = [best]
  for lost in @peers {
    if lost.status is :absent
        and lost.report is some(report)
        and is_older(best, report.newest)
        and not records.has(report.newest)
        and @peers.any(peer => peer.could_send(report.newest, best)) {
      records.push(report.newest)
    }
  }

  records
}

// Whether the replica confirms this record, or could by answering or being repaired. What one said
// before it dropped out still counts.
fn Peer.could_confirm(self, record: Fingerprint?) -> Bool {
  if @status is :absent { @confirms(record) } else { not @is_ahead_of(record) }
}

// Whether the read may yet fetch this record from the replica. A write could bring it there at any
// time, but a replica never goes back.
fn Peer.could_send(self, record: Fingerprint?, best: Fingerprint?) -> Bool {
  match @status {
    :awaiting_fingerprint | :spare => true
    :awaiting_record(shown) => not is_older(record, shown)
    :idle => @is_ahead_of(best) and not is_older(record, @report?.newest)
    :awaiting_repair(_) | :absent => false
  }
}
