// Freeing the space of removed events. What to keep is decided in ../scavenge.stet.
part of store

// Rewrites the log without the records that nobody can read any more, and returns how many bytes
// those took. It calls `commit` after each new segment, so it needs little spare room on the disk,
// and a scavenge that's cut short keeps what it has done. For the same reason it leaves merging for
// afterward.
pub fn Store.scavenge<E>(edit self, commit: fn(Manifest) fails E) -> Int {
  // A wrong index can be made again, but a dropped record can't. So the index only gets to say
  // what's dropped once it has been found to agree with the log.
  claim before SharedLog.rewrite(_, _, _) { Audit.finish returned _ }

  // The tail is rebuilt from its records, so those can only be dropped once it has been sealed.
  @index.seal(@log.state.end)
  _ = @verify()

  var sieve = Sieve.new()
  @index.each_run((stream, run) => sieve.note(stream, run.head))

  before = @log_bytes()
  for group in @log.plan_rewrites((position, record) => sieve.keeps(position, record)) {
    @log.rewrite(group, (position, record) => sieve.keeps(position, record))
    commit(@commit())
  }

  commit(@commit())
  @pending_merges = :into_one
  before - @log_bytes()
}
