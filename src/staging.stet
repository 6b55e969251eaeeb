// Makes everything new that a split needs, in a private folder, before anything else is touched.
// So a full disk or an unreadable file stops a split that hasn't begun.
import file_details { Opened }
import io
import system
import unix
import ./permissions { access_acl, default_acl, nfs4_acl, samba_acl }
import ./site { Site }
import ./steps { Spot, Step }

// The extended attributes that control access or hold people's notes. The ordinary ACL isn't here,
// as it's copied with the mode.
const kept_attributes: List<Text> = ["user.", default_acl, nfs4_acl, samba_acl]

// What a step needs is named after the step's position.
pub fn name_for(position: Size) -> Text { "{position}" }

pub fn prepare(site: Site, work: io.Folder, planned: [Step]) {
  for position, step in planned {
    name = name_for(position)
    match step {
      :make_team_folder(_) => make_team_folder(work, name)
      :mirror_folder(:old_drive, "", _) => mirror_folder(site.drive, work, name)
      :mirror_folder(source, path, _) =>
        mirror_folder(site.subfolder(source.spot(path)), work, name)
      :copy_file(source, path, _) => copy_file(site.open(source.spot(path)), work, name)
      :copy_link(source, path, _, text) => remake_link(site, source.spot(path), text, work, name)
      :refer(_, _, _, text) => make_link(work, name, text)
      :repoint(link) => remake_link(site, link.original, link.to, work, name)
      :move(..) | :remove_link(_, _) | :sync | :remove_folder(_) | :set_mode(_, _) => {}
    }
  }

  work.sync_tree()
}

// Anyone may enter it, since the folders inside guard the files as the drive's did.
fn make_team_folder(work: io.Folder, name: Str) {
  work.make_folders(name, durable: false)
  made = work.subfolder(name)
  drop_acl(made, default_acl)
  drop_acl(made, access_acl)
  file_details.set_metadata(made, mode: 0o755)
}

fn mirror_folder(original: io.Folder, work: io.Folder, name: Str) {
  work.make_folders(name, durable: false)
  mirror = work.subfolder(name)
  drop_acl(mirror, default_acl)
  copy_attributes(original.handle, mirror.handle) catch reason { fail original.error("", reason) }
  if not file_details.copy_permissions(original, mirror) { fail original.error("", :denied) }
  file_details.set_metadata(mirror, mode: file_details.metadata_of(original).mode | 0o700)
}

// A new folder inherits the default ACL of the teams' folder, both for itself and to hand on.
fn drop_acl(folder: io.Folder, acl: Str) {
  if FileInfo.get_attribute(folder.handle, acl) is not :ok(_) { return }
  outcome = FileControl.set_attribute(folder.handle, acl, [])
  if outcome is :failed(reason) { fail folder.error("", reason) }
}

// The copy doesn't get a set-user-ID or set-group-ID bit.
fn copy_file(original: io.File, work: io.Folder, name: Str) {
  before = file_details.metadata_of(original)
  made = work.create_new(name, none, mode: 0o600)
  original.fail_if_changed(() => {
    var size = 0
    original.read_with(chunk => {
      // Zeros are left as a hole, so that a sparse file stays small.
      if chunk.any(byte => byte != 0) { made.write_at(size, chunk) }
      size += chunk.size
    })

    made.resize(size)
  })

  copy_attributes(original.handle, made.handle) catch reason { fail original.error(reason) }
  if not file_details.copy_permissions(original, made) { fail original.error(:denied) }
  file_details.set_metadata(made, modified: before.modified, accessed: before.accessed)
  made.close()
}

// Its readers are those that `sight.Readership` stands for. Only this user may write it.
pub fn make_index(site: Site, work: io.Folder, name: Str, text: Str) {
  claim if succeeds { io.File.add returned _ and io.File.sync returned _ }
  claim before io.File.add(_, written) { written == text.bytes and io.File.sync never called }

  made = work.create_new(name, none, mode: 0o600)
  made.add(text)
  copy_attributes(site.drive.handle, made.handle, [nfs4_acl, samba_acl]) catch reason {
    fail made.error(reason)
  }

  if not file_details.copy_permissions(site.drive, made, mask: 0o444) {
    fail site.drive.error("", :denied)
  }

  mode = file_details.metadata_of(made).mode | 0o600
  file_details.set_metadata(made, mode: mode, user: Process.user())
  made.sync()
  made.close()
}

fn make_link(work: io.Folder, name: Str, text: Str) {
  outcome = FileControl.any_link_in(system.raw_name_bytes(text), work.handle, name)
  if outcome is :failed(reason) { fail work.error(name, reason) }
}

// Only root can keep the link's owner. Otherwise it becomes this user's, and works as well.
fn remake_link(site: Site, original: Spot, text: Str, work: io.Folder, name: Str) {
  folder = site.folder(original.side)
  before =
    file_details.metadata_in(folder, original.path) else fail folder.error(original.path, :missing)
  make_link(work, name, text)
  file_details.set_metadata(work, name, user: before.user, group: before.group) catch e {
    if e.reason is not :denied { fail e }
  }
}

fn copy_attributes(from: system.OpenFile, to: system.OpenFile, wanted: [Text] = kept_attributes) {
  attributes = match FileInfo.read_attributes(from) {
    :ok(found) => found
    :failed(:unsupported) => return
    :failed(reason) => fail reason
  }

  for attribute in attributes {
    name = attribute.utf8() else continue
    if not wanted.any(kept => name.starts_with(kept)) { continue }
    match FileInfo.get_attribute(from, name) {
      :ok(value) => if FileControl.set_attribute(to, name, value) is :failed(reason) { fail reason }
      :failed(reason) => fail reason
    }
  }
}
