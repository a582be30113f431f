// The file that a plan is kept in.
import file_changes
import io
import json
import ./plan { Plan }

// Where a window stands with its file. It opens as saved, or as retrying if the disk couldn't be
// synced. After that only `attempt_save` moves it, from either of those to any of the three.
type State =
  // The last save worked, and left this plan in the file.
  | saved(plan: Frozen<Plan>, own: Contents)
  // The last save failed, and may have been written or not. The file may hold any of `own`, and
  // anything else there is someone else's work.
  | retrying(own: List<Contents>)
  // A save has met someone else's work. The file is left alone for good, even if it goes back to
  // what it held.
  | given_up

type Contents = no_file | bytes(List<u8>)

pub type PlanFile {
  path: Path,
  state: State,
  opened: Frozen<Plan>,
  // This run has tried to save some other plan than the one that it opened, so `finish` checks the
  // file.
  has_changed: Bool = false,
}
  // So `save` misses no change by returning early for a plan that's saved already.
  claim @has_changed or if @state is :saved(plan, _) { plan == @opened }
  claim every method {
    if old @state is :given_up { @state is :given_up }
  }

// A missing file is a new plan, and isn't created until that changes.
pub fn open(path: Path) -> (PlanFile, Plan) {
  claim if succeeds {
    result.0.path == path and any file_changes.snapshot(from, _) returned seen {
      from == path and result.0.state.owns_only(seen.bytes) and match seen.bytes {
        // A file that isn't a plan is never opened, so it can't be saved over.
        some(held) => any decode(bytes) returned found { bytes == held and found == result.1 }
        none => result.1 == Plan.new()
      }
    }
  }

  claim if succeeds {
    every other: Plan {
      if result.0.holds(other) { other == result.1 }
    }
  }

  claim if succeeds { result.0.opened == result.1 and not result.0.has_changed }

  contents = Contents.of(file_changes.snapshot(path))
  plan = if contents is :bytes(bytes) { decode(bytes) } else { Plan.new() }
  opened = Frozen.of(plan)

  // A run that was killed as it saved can leave a plan that a power loss would still take back. If
  // that can't be ruled out, the plan is saved again.
  is_durable = contents is :no_file or try_to_sync(path)
  state: State = if is_durable { :saved(opened, contents) } else { :retrying([contents]) }
  (PlanFile { path, state, opened }, plan)
}

fn try_to_sync(path: Path) -> Bool {
  io.sync_parent(path) catch _ { return false }
  true
}

// This tests the plan's claims, so a file that was edited by hand can't break them.
pub fn decode(bytes: [u8]) -> Plan { json.decode_saved<Plan>(bytes) }

pub fn encode(plan: Plan) -> Text { json.pretty(json.encode(plan)) + "\n" }

pub fn PlanFile.holds(self, plan: Plan) -> Bool {
  @state is :saved(saved, _) and saved.value == plan
}

// Fails with `changed` rather than overwrite what someone else has saved, and at each call after
// that.
pub fn PlanFile.save(edit self, plan: Plan) {
  claim never uses files except [file_changes.snapshot, file_changes.Snapshot.replace_if_unchanged]
  claim before file_changes.Snapshot.replace_if_unchanged(replaced, path, written) {
    path == old @path and (old @state).owns(replaced.bytes) and written == encode(plan).bytes
  }

  // Nobody else's version is ever taken for one of this run's.
  claim @path == old @path and every version: List<u8>? {
    if @state.owns(version) {
      (old @state).owns(version) or (version is some(written) and written == encode(plan).bytes)
    }
  }

  // Once it has met someone else's work, nothing that the file may hold can be replaced again.
  claim every file_changes.snapshot(_, _) returned seen {
    seen.bytes is none or (old @state).owns(seen.bytes) or @state is :given_up
  }

  claim not file_changes.Snapshot.replace_if_unchanged failed io.Error { reason: :changed, .. }
    or @state is :given_up
    or (last file_changes.snapshot returned seen and seen.bytes is none)

  // The plan only counts as saved once it has been written.
  claim succeeds == @holds(plan)
  claim if succeeds {
    (old self).holds(plan) or file_changes.Snapshot.replace_if_unchanged returned _
  }

  // No other plan counts as saved, not even one that did before this call.
  claim every other: Plan {
    if @holds(other) { other == plan }
  }

  claim @opened == old @opened and @has_changed == (old @has_changed or plan != @opened)

  if @holds(plan) { return }
  if plan != @opened.value { @has_changed = true }

  (state, failure) = match @state {
    :saved(_, own) => attempt_save(@path, [own], plan)
    :retrying(own) => attempt_save(@path, own, plan)
    :given_up => fail io.error(@path, :changed)
  }

  @state = state
  if failure is some(e) { fail e }
}

// Writes the plan if the file holds one of `own`. Returns the window's next state, and the reason
// if that isn't saved.
fn attempt_save(path: Path, take own: List<Contents>, plan: Plan) -> (State, io.Error?) {
  seen = file_changes.snapshot(path) catch e { return (:retrying(own), e) }
  found = Contents.of(seen)
  if not own.has(found) {
    return match found {
      :no_file => (:retrying(own), io.error(path, :missing))
      :bytes(_) => (:given_up, io.error(path, :changed))
    }
  }

  bytes = encode(plan).into_bytes()
  seen.replace_if_unchanged(path, bytes) catch e {
    // Someone has saved in the moment since it was read, unless the file has only gone missing.
    has_met_other = e.reason is :changed and (found is :no_file or not is_missing(path))
    return (if has_met_other { :given_up } else { :retrying([found, :bytes(bytes)]) }, e)
  }

  (:saved(Frozen.of(plan), :bytes(bytes)), none)
}

// The last save of a run. If the run has changed the plan, this also fails if the file has been
// deleted or replaced since that was saved, and leaves it so.
pub fn PlanFile.finish(edit self, plan: Plan) {
  claim if succeeds and (old @has_changed or plan != old @opened) {
    last file_changes.snapshot(from, _) returned seen
      and from == @path
      and seen.bytes is some(held)
      and held == encode(plan).bytes
  }

  @save(plan)
  if not @has_changed { return }

  held = file_changes.snapshot(@path).bytes else fail io.error(@path, :missing)
  if held != encode(plan).bytes { fail io.error(@path, :changed) }
}

// A file that can't be read may be there, so it doesn't count.
fn is_missing(path: Path) -> Bool {
  (file_changes.snapshot(path).bytes is none) catch _ { false }
}

fn Contents.of(seen: file_changes.Snapshot) -> Contents {
  if seen.bytes is some(bytes) { :bytes(bytes) } else { :no_file }
}

// ---- Terms for the claims ----

// What a snapshot found is this window's own work, so a save may replace it.
spec fn State.owns(self, found: List<u8>?) -> Bool {
  match self {
    :saved(_, own) => own.is_same_as(found)
    :retrying(own) => any contents in own { contents.is_same_as(found) }
    :given_up => false
  }
}

spec fn State.owns_only(self, found: List<u8>?) -> Bool {
  every other: List<u8>? { @owns(other) == (other == found) }
}

spec fn Contents.is_same_as(self, found: List<u8>?) -> Bool {
  match self {
    :no_file => found is none
    :bytes(bytes) => found is some(held) and held == bytes
  }
}
