// Each namespace's history of rejected proposals.
part of state

// Returns false if there's no room, in the namespace's history or in the host's share. The oldest
// rows aren't dropped to make room, so a host that keeps retrying doesn't push its first attempts
// out of the auditors' sight.
fn State.record(edit self, by: Writer, name: Name, take proposal: RejectedProposal) -> Bool {
  position = @rejections.count_under((by.host, name))
  if position >= max_rejections_per_namespace { return false }
  if @rejections.count_under(by.host) >= max_rejections_per_host { return false }

  long_count = @rejections.count_by(it => it.long_by_host, by.host)
  if is_long(proposal.lines) and long_count >= max_long_rejections_per_host { return false }

  @rejections.insert((by.host, name, position), proposal)
  true
}

// Oldest first.
pub fn State.rejections_of(self, by: Reader, name: Name) -> List<RejectedProposal> {
  claim succeeds == (@hosts.has(by.host) and @namespaces.has((by.host, name)))
  claim if succeeds { result.size == @rejections.count_in(:under((by.host, name))) }
  claim if succeeds {
    every proposal in result {
      any at: Int { @rejections.row((by.host, name, at)) == proposal }
    }
  }

  claim if succeeds {
    every at: Int {
      if @rejections.row((by.host, name, at)) is some(proposal) { result.has(proposal) }
    }
  }

  @check_host_exists(by.host)
  @check_registered(by.host, name)
  rows = @rejections.all().under((by.host, name)).to_list()
  prove every (key, proposal) in rows { @rejections.row((by.host, name, key.2)) == proposal }
  rows.map(((_, proposal)) => proposal)
}

// ## For claims

spec fn State.has_share_left(self, host: Str, lines: [Line]) -> Bool {
  @rejections.count_in(:under(host)) < 100_000
    and (lines.size <= 10 or @rejections.count_by(it => it.long_by_host, host) < 1_000)
}
