// The file that a plan is kept in.
import file_changes
import io
import json
import ./plan { Plan }

pub type PlanFile {
  path: Path,
  // The plan that was opened, or the last one that this run tried to save.
  latest: Plan,
  // This is false after a failed save, which may have been written or not, or may have found
  // someone else's work there.
  is_saved: Bool,
  // This run has tried to save some other plan than the one that it opened.
  has_changed: Bool = false,
  // What this run last read or saved, and what it has tried to save since. Anything else in the
  // file is someone else's work. Meeting that empties this list for good, so that the file is left
  // alone even if it goes back to what it held.
  own_versions: List<List<u8>?>,
}
  claim every method {
    if (old @own_versions).is_empty() { @own_versions.is_empty() }
  }

// A missing file is a new plan, and isn't created until that changes.
pub fn open(path: Path) -> (PlanFile, Plan) {
  claim if succeeds {
    result.0.path == path and any file_changes.snapshot(from, _) returned seen {
      from == path and result.0.own_versions == [seen.bytes] and match seen.bytes {
        // A file that isn't a plan is never opened, so it can't be saved over.
        some(held) => any decode(bytes) returned found { bytes == held and found == result.1 }
        none => result.1 == Plan.new()
      }
    }
  }

  claim if succeeds {
    every other: Plan {
      if result.0.holds(other) { other == result.1 }
    }
  }

  claim if succeeds { result.0.latest == result.1 and not result.0.has_changed }

  contents = file_changes.snapshot(path).bytes
  plan = if contents is some(bytes) { decode(bytes) } else { Plan.new() }

  // A run that was killed as it saved can leave a plan that a power loss would still take back. If
  // that can't be ruled out, the plan is saved again.
  var is_saved = true
  if contents is not none {
    io.sync_parent(path) catch _ { is_saved = false }
  }

  (PlanFile { path, latest: plan, is_saved, own_versions: [contents] }, plan)
}

// This tests the plan's claims, so a file that was edited by hand can't break them.
pub fn decode(bytes: [u8]) -> Plan { json.decode_saved<Plan>(bytes) }

pub fn encode(plan: Plan) -> Text { json.pretty(json.encode(plan)) + "\n" }

pub fn PlanFile.holds(self, plan: Plan) -> Bool { @is_saved and @latest == plan }

// Fails with `changed` rather than overwrite what someone else has saved, and at each call after
// that.
pub fn PlanFile.save(edit self, plan: Plan) {
  claim never uses files except [file_changes.snapshot, file_changes.Snapshot.replace_if_unchanged]
  claim before file_changes.Snapshot.replace_if_unchanged(replaced, path, written) {
    path == old @path and (old @own_versions).has(replaced.bytes) and written == encode(plan).bytes
  }

  // Nobody else's version is ever taken for one of this run's.
  claim @path == old @path and every version in @own_versions {
    (old @own_versions).has(version) or (version is some(written) and written == encode(plan).bytes)
  }

  // Once it has met someone else's work, nothing that the file may hold can be replaced again.
  claim every file_changes.snapshot(_, _) returned seen {
    seen.bytes is none or (old @own_versions).has(seen.bytes) or @own_versions.is_empty()
  }

  claim not file_changes.Snapshot.replace_if_unchanged failed io.Error { reason: :changed, .. }
    or @own_versions.is_empty()
    or (last file_changes.snapshot returned seen and seen.bytes is none)

  // The plan only counts as saved once it has been written.
  claim succeeds == @holds(plan)
  claim if succeeds {
    (old self).holds(plan) or file_changes.Snapshot.replace_if_unchanged returned _
  }

  // No other plan counts as saved, not even one that did before this call.
  claim every other: Plan {
    if @holds(other) { other == plan }
  }

  claim @latest == plan and @has_changed == (old @has_changed or plan != old @latest)

  if @holds(plan) { return }

  if plan != @latest { @has_changed = true }
  @latest = plan
  @is_saved = false
  if @own_versions.is_empty() { fail io.error(@path, :changed) }

  seen = file_changes.snapshot(@path)
  if not @own_versions.has(seen.bytes) {
    if seen.bytes is none { fail io.error(@path, :missing) }
    @own_versions = []
    fail io.error(@path, :changed)
  }

  bytes = encode(plan).into_bytes()
  @own_versions = [seen.bytes, bytes]
  seen.replace_if_unchanged(@path, bytes) catch e {
    // Someone has saved in the moment since it was read, unless the file has only gone missing.
    if e.reason is :changed and (seen.bytes is none or not is_missing(@path)) { @own_versions = [] }
    fail e
  }

  @is_saved = true
  @own_versions = [bytes]
}

// The last save of a run. If the run has changed the plan, this also fails if the file has been
// deleted or replaced since that was saved, and leaves it so.
pub fn PlanFile.finish(edit self, plan: Plan) {
  claim if succeeds and (old @has_changed or plan != old @latest) {
    last file_changes.snapshot(from, _) returned seen
      and from == @path
      and seen.bytes is some(held)
      and held == encode(plan).bytes
  }

  @save(plan)
  if not @has_changed { return }

  held = file_changes.snapshot(@path).bytes else fail io.error(@path, :missing)
  if held != encode(plan).bytes { fail io.error(@path, :changed) }
}

// A file that can't be read may be there, so it doesn't count.
fn is_missing(path: Path) -> Bool {
  (file_changes.snapshot(path).bytes is none) catch _ { false }
}
