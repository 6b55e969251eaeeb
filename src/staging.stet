// Makes everything new that a split needs, in a private folder, before anything else is touched.
// So a full disk or an unreadable file stops a split that hasn't begun.
import file_details { Opened }
import io
import system
import unix
import ./site { Site }
import ./steps { Step }

// The extended attributes that control access or hold people's notes. The ordinary ACL isn't here,
// as it's copied with the mode.
const kept_attributes: List<Text> = [
  "user.", "system.posix_acl_default", "system.nfs4_acl", "security.NTACL",
]

// What a step needs is named after the step's position.
pub fn name_for(position: Size) -> Text { "{position}" }

pub fn prepare(site: Site, work: io.Folder, planned: [Step]) {
  for position, step in planned {
    name = name_for(position)
    match step {
      :make_team_folder(_) => work.make_folders(name, durable: false)
      :mirror_folder("", _) => mirror_folder(site.drive, work, name)
      :mirror_folder(path, _) => mirror_folder(site.drive.subfolder(path), work, name)
      :move(_, _) | :sync | :remove_folder(_) | :set_mode(_, _) => {}
    }
  }

  work.sync_tree()
}

fn mirror_folder(original: io.Folder, work: io.Folder, name: Str) {
  work.make_folders(name, durable: false)
  mirror = work.subfolder(name)
  copy_attributes(original.handle, mirror.handle) catch reason { fail original.error("", reason) }
  if not file_details.copy_permissions(original, mirror) { fail original.error("", :denied) }
  file_details.set_metadata(mirror, mode: file_details.metadata_of(original).mode | 0o700)
}

fn copy_attributes(from: system.OpenFile, to: system.OpenFile) {
  attributes = match FileInfo.read_attributes(from) {
    :ok(found) => found
    :failed(:unsupported) => return
    :failed(reason) => fail reason
  }

  for attribute in attributes {
    name = attribute.utf8() else continue
    if not kept_attributes.any(kept => name.starts_with(kept)) { continue }
    match FileInfo.get_attribute(from, name) {
      :ok(value) => if FileControl.set_attribute(to, name, value) is :failed(reason) { fail reason }
      :failed(reason) => fail reason
    }
  }
}
