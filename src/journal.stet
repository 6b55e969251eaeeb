// Carries out a split so that it can be finished after any interruption.
//
// The steps are saved before the first is taken, and each does nothing if it's already done. So
// finishing an interrupted split is just taking all of its steps again.
import bytes { Bytes }
import file_details
import io
import system
import unix
import ./access
import ./arrivals { Arrivals }
import ./index { Index }
import ./journal_v1 { JournalV1 }
import ./names
import ./privacy { Exposure }
import ./shortcuts { Shortcut }
import ./site { Refusal, Site }
import ./staging
import ./steps { Home, Repointing, Spot, Step }
import ./tree { Mode }
import ./claims { Team }

// This is in the teams' folder. No team has the name, as hidden files of claims are ignored.
pub const work_folder = ".divide"
const journal_name = "journal"
const probe_name = ".probe"

// The index as it was foreseen. Making it shows that one can be made, and holds the room for it.
// It's there just if the split is to leave an index.
const draft_name = "draft"

data Journal {
  drive_root: Text,
  teams_root: Text,
  steps: List<Step>,
  shortcuts: List<Shortcut> = [],
}

Journal is Bytes {
  is_saved = true
  version = 2
  fn upgrade(take old: JournalV1) -> Journal {
    upgraded = old.steps.map(step => step.upgraded())
    Journal { drive_root: old.drive_root, teams_root: old.teams_root, steps: upgraded }
  }
}

// The split has begun, and has to be finished by another run.
pub data Unfinished { cause: io.Error }

// The split can't be finished yet, since permissions have changed while it was interrupted.
pub data Exposed { exposure: Exposure }

pub fn is_pending(site: Site) -> Bool { site.teams.exists("{work_folder}/{journal_name}") }

pub fn carry_out(site: Site, planned: [Step], shortcuts: [Shortcut], new_index: Index?) {
  // No step is taken until all that's new has been made, and the journal is saved.
  claim before take_steps(_, _, _, _) { staging.prepare returned _ and io.Folder.save returned _ }

  // The moves that are made are exactly those that were planned.
  claim before make_move(_, source, path, team, to) {
    planned.has(:move(source, path, team)) and to == Home.owned(team).spot(path)
  }

  claim if succeeds {
    every step in planned {
      if step is :move(source, path, team) { make_move(_, source, path, team, _) returned _ }
    }
  }

  if planned.is_empty() and new_index is none { return }
  site.teams.make_folders(work_folder, mode: 0o700)
  work = open_work_folder(site)
  {
    if new_index is some(foreseen) { staging.make_index(site, work, draft_name, foreseen.text) }
    staging.prepare(site, work, planned)
  } catch e {
    clear(site, work) catch _ {}  // The next run clears it, and `e` says more.
    fail e
  }

  journal = Journal {
    drive_root: site.drive_root,
    teams_root: site.teams_root,
    steps: planned,
    shortcuts,
  }

  {
    work.save(journal_name, bytes.encode(journal))
    finish(site, work, planned)
  } catch cause {
    fail Unfinished { cause }
  }
}

// Finishes a split that had begun, and returns true, or clears away one that hadn't.
pub fn recover(site: Site) -> Bool {
  if not site.teams.exists(work_folder) {
    site.teams.sync()  // The last run may have stopped before that folder's removal was durable.
    return false
  }

  work = open_work_folder(site)
  if not is_pending(site) {
    clear(site, work)
    return false
  }

  journal = bytes.try_decode<Journal>(work.read(journal_name)) else fail Refusal.damaged_journal
  if journal.drive_root != site.drive_root or journal.teams_root != site.teams_root {
    fail Refusal.other_split
  }

  {
    work.sync()  // The last run may have been killed before the journal's name was durable.
    refuse(shortcuts.find_told_names(site, journal.shortcuts))
    resume_while_private(site, work, journal.steps)
    finish(site, work, journal.steps)
  } catch io.Error(cause) {
    fail Unfinished { cause }
  }

  true
}

// Takes as many of the steps as it needs to compare each receiving folder with its original again,
// and stops before anything goes into one that's too open. The new folders are put in place first,
// as they too have the permissions from before the interruption.
fn resume_while_private(site: Site, work: io.Folder, planned: [Step]) {
  var taken: Size = 0
  if until_sync(planned).find_last_where(step => step is :mirror_folder(..)) is some(last) {
    taken = last + 1
    take_steps(site, work, planned[..taken], 0)
  }

  refuse_exposure(site, planned)

  // A holder's files may go into a folder that's only there once an earlier move has brought it.
  for at in taken + 1..planned.size {
    if planned[at - 1] is :sync and planned[at].transfer()?.source is some(:owned(_)) {
      take_steps(site, work, planned[taken..at], taken)
      taken = at
      refuse_exposure(site, until_sync(planned[at..]))
    }
  }
}

fn until_sync(planned: [Step]) -> [Step] {
  planned[..planned.find_where(step => step is :sync) else planned.size]
}

// Only folders that are in place are compared, so that the one that's named can be mended.
fn refuse_exposure(site: Site, planned: [Step]) {
  refuse(privacy.find_exposures(site, planned, Arrivals([])))
}

fn refuse(exposures: [Exposure]) {
  if exposures.first() is some(exposure) { fail Exposed { exposure } }
}

// Whoever can write a journal can have any file moved, so the folder has to be this user's alone.
// Owning it isn't enough, as others can rename a folder that this user shares with them.
fn open_work_folder(site: Site) -> io.Folder {
  work = site.teams.subfolder(work_folder)
  metadata = file_details.metadata_of(work)
  if metadata.user != Process.user() { fail Refusal.other_user }
  if not is_private(metadata) and can_keep_private(work) { fail Refusal.open_journal }
  work
}

fn is_private(metadata: unix.Metadata) -> Bool { (metadata.mode & 0o077) == 0 }

// Some disks give everything one mode. There nobody gains by a journal, and none can be private.
fn can_keep_private(work: io.Folder) -> Bool {
  work.remove(probe_name, durable: false)
  made = file_details.metadata_of(work.create_new(probe_name, none, mode: 0o600))
  work.remove(probe_name, durable: false)
  is_private(made)
}

fn finish(site: Site, work: io.Folder, planned: [Step]) {
  take_steps(site, work, planned, 0)
  if work.exists(draft_name) { leave_index(site, work) }
  work.remove(journal_name)
  clear(site, work)
}

// The draft isn't used, as a file may have gone, or a folder been closed, since the split was
// planned.
fn leave_index(site: Site, work: io.Folder) {
  // Only a file that's been written in full, and synced, is put in place.
  claim before io.Folder.rename(_, from, _, _, _) { staging.make_index(name: from) returned _ }
  claim before move_once(_, from, _, _) { staging.make_index(name: from) returned _ }

  name = index.file_name
  found = index.of_scan(site, tree.scan(site.teams, site.teams_root, leaving_out: work_folder))
  if found.standing is not :up_to_date {
    work.open_to_write(draft_name, create: false).resize(0)
    work.remove(name, durable: false)  // The last run may have stopped as it wrote this.
    staging.make_index(site, work, name, found.text)
    if found.standing is :outdated {
      work.rename(name, name, durable: false, into: site.teams)
    } else {
      move_once(work, name, site.teams, name)
    }
  }

  site.teams.sync()
}

// `first` is the position in the journal of the first of these steps.
fn take_steps(site: Site, work: io.Folder, planned: [Step], first: Size) {
  claim before make_move(_, source, path, team, to) {
    planned.has(:move(source, path, team)) and to == Home.owned(team).spot(path)
  }

  claim if succeeds {
    every step in planned {
      if step is :move(source, path, team) { make_move(_, source, path, team, _) returned _ }
    }
  }

  var unsynced = Set<Spot>()
  for position, step in planned {
    staged = staging.name_for(first + position)
    match step {
      :make_team_folder(_) | :mirror_folder(..) | :copy_file(..) | :copy_link(..) | :refer(..) =>
        move_once(work, staged, site.teams, step.place().path)
      :move(source, path, team) => make_move(site, source, path, team, step.place())
      :remove_link(at, text) => if is_link_to(site.teams, at, text) {
        site.teams.remove(at, durable: false)
      }
      :repoint(link) => replace_link(site, link, work, staged)
      :sync => sync_folders(site, replace(edit unsynced, Set()))
      :remove_folder(folder) => remove_emptied(site, folder)
      :set_mode(at, mode) => restore_mode(site.teams, at, mode)
    }

    unsynced.extend(step.changed_folders())
  }

  sync_folders(site, unsynced)
}

// Takes back the rights that the owner was lent to fill the folder. It never grants one, as the
// folder may have been made more private while the split was interrupted.
fn restore_mode(teams: io.Folder, at: Str, mode: Mode) {
  now = file_details.metadata_in(teams, at) else fail teams.error(at, :missing)

  // An ordinary user owns what they make, and couldn't finish the split after locking themselves
  // out.
  needed = if (mode & 0o500) == 0o500 or access.acts_as_any_owner() { 0 } else { 0o500 }
  file_details.set_metadata(teams, at, mode: now.mode & (mode | needed | 0o7077))
}

fn make_move(site: Site, source: Home, path: Str, team: Team, to: Spot) {
  from = source.spot(path)
  move_once(site.folder(from.side), from.path, site.teams, to.path)
  if site.teams.stat(to.path) is none {
    (gone, owner) = (names.show(from.path), names.show(team))
    io.print_error("divide: {gone} has gone meanwhile, and isn't in the folder of {owner}")
  }
}

// Never replaces anything. If `from` is gone, there's nothing left to do.
fn move_once(source: io.Folder, from: Str, destination: io.Folder, to: Str) {
  source.rename_new(from, to, durable: false, into: destination) catch e {
    if e.reason is not (:missing | :exists) { fail e }
    original = source.stat(from) else return

    // On NFS a move is a link and then a removal, and may have been cut short in between.
    if destination.stat(to) is some(moved) and moved.is_same_file(original) {
      source.remove(from, durable: false)
    } else {
      fail e
    }
  }
}

// Replaces only the link that was planned, and nothing that has taken its place.
fn replace_link(site: Site, link: Repointing, work: io.Folder, staged: Str) {
  if not work.exists(staged) { return }
  folder = site.folder(link.spot.side)
  if is_link_to(folder, link.spot.path, link.from) {
    work.rename(staged, link.spot.path, durable: false, into: folder)
  } else {
    io.print_error(
      "divide: {names.show(link.spot.path)} was changed meanwhile, and is left as it is"
    )
  }
}

fn is_link_to(folder: io.Folder, path: Str, text: Str) -> Bool {
  folder.stat(path)?.kind is some(:link)
    and file_details.link_target_in(folder, path) == system.raw_name_bytes(text)
}

fn remove_emptied(site: Site, folder: Spot) {
  top = site.folder(folder.side)
  path = folder.path
  if not top.remove_folder_if_empty(path, durable: false) and top.exists(path) {
    io.print_error("divide: {names.show(path)} stays, as something was added to it meanwhile")
  }
}

fn sync_folders(site: Site, folders: Set<Spot>) {
  for side in steps.Side.all {
    top = site.folder(side)
    var paths = List<Text>()
    for spot in folders {
      if spot.side == side and top.stat(spot.path) is not none { paths.push(spot.path) }
    }

    top.sync_all(paths)
  }
}

// This doesn't descend into folders, so it can't delete what has been moved into one.
fn clear(site: Site, work: io.Folder) {
  for name in work.list_names() { work.remove(name, durable: false) }
  site.teams.remove(work_folder)
}
