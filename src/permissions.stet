// Works out whom a backup's copy keeps its contents from.
import file_details
import io
import unix { FileInfo }

const group_bits = 0o070
const others_bits = 0o007
const read_bits = 0o444

// Linux's form of an ACL is a version of 4 bytes, and then for each entry a tag of 2, rights of 2
// and an id of 4.
const access_acl = "system.posix_acl_access"
const owning_group_tag = 0x04
const read_right = 4

fn acl_keeps_group_out(file: io.File) -> Bool {
  match FileInfo.get_attribute(file.handle, access_acl) {
    :ok(acl) => acl[4..].chunks(8).any(entry => {
      entry.le16(0) == owning_group_tag and (entry[2] & read_right) == 0
    })
    :failed(:missing | :unsupported) => false
    :failed(reason) => fail file.error(reason)
  }
}

// Returns the bits that a file with these contents mustn't have in its mode. If a file has an ACL,
// its mode's group bits are only a limit, on the group and on everyone who's named. So clearing
// them shuts out all of those, but having them doesn't show that the group can read.
pub fn withheld_by(original: io.File) -> Int {
  readers = file_details.metadata_of(original).mode & read_bits
  if (readers & others_bits) != 0 { return 0 }
  if (readers & group_bits) != 0 and not acl_keeps_group_out(original) { return others_bits }
  group_bits | others_bits
}
