// Notices that a server is down, so that a long list doesn't wait out a timeout for each reference.
pub table Server | title: Str {
  index          | "the index"
  notices        | "the notice server"
}

const most_failures_in_a_row = 8

pub shared port Outages = Tally { record, is_down }

pub type Tally { failures_in_a_row: Map<Server, Int> }

pub fn Tally.new() -> Tally { Tally { failures_in_a_row: Map() } }

pub fn Tally.record(edit self, server: Server, has_failed: Bool) {
  edit failures = @failures_in_a_row.get_or_insert(server, 0)
  if not has_failed { failures = 0 } else if failures < most_failures_in_a_row { failures += 1 }
}

pub fn Tally.is_down(self, server: Server) -> Bool {
  @failures_in_a_row.get(server) == most_failures_in_a_row
}

default Outages = Tally.new()
