// How much one host may store. All hosts' rows are in the same memory, so one without limits could
// leave none for the others. The claims spell out these numbers, and don't use the constants.
part of state

const max_namespaces_per_host = 100_000

const max_rejections_per_namespace = 100
const max_rejections_per_host = 100_000

// A host may only keep a few long lists of lines. A rejected one may fill a request's body, which
// is about 1,800 lines.
const max_short_lines = 10
const max_long_maps_per_host = 2_000
const max_long_rejections_per_host = 1_000

fn is_long(lines: [Line]) -> Bool { lines.size > max_short_lines }

fn State.long_map_count(self, host: Str) -> Int {
  @namespaces.count_by(it => it.long_uid_map, host)
    + @namespaces.count_by(it => it.long_gid_map, host)
}
