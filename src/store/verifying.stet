// Checking a whole store for damage.
part of store

pub data Verified is Json { records: Int, log_bytes: Int, segments: Int, index_files: Int }

// Reads every record and every index block, and fails if any is damaged, or if the index doesn't
// agree with the log. The tail was checked as it was made, from the log.
pub fn Store.verify(edit self) -> Verified {
  var audit = Audit.new(), records = 0
  @index.verify((stream, run) => audit.note_run(stream, run))
  @log.scan(0, (position, encoded) => {
    record = Record.decode(position, encoded)
    if position < @index.sealed_end { audit.note_record(position, record) }
    records += 1
  })

  audit.finish()
  Verified {
    records,
    log_bytes: @log_bytes(),
    segments: @log.state.segments.size,
    index_files: @index.state().files.size,
  }
}
