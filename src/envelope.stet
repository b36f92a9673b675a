// Wraps saved bytes so that damage, or a file of another kind, is noticed:
//
//     label (8 bytes) | size of the contents (8) | SHA-256 of the contents (32) | contents
import sha256

pub type Digest = [u8; 32]

pub const prefix_size = 48

pub fn wrap(label: Str, contents: [u8]) -> List<u8> {
  require label.size == 8

  var wrapped = copy label.bytes
  wrapped.put_le64(u64(contents.size))
  wrapped.extend(sha256.sha256(contents))
  wrapped.extend(contents)
  wrapped
}

// The size of the whole envelope that begins with `prefix`. Nothing has vouched for it yet.
pub fn stated_size(prefix: [u8]) -> Size? { Size.of(try Size.of(try prefix.le64(8)) + prefix_size) }

pub fn unwrap(label: Str, wrapped: [u8]) -> [u8]? {
  if not wrapped.starts_with(label) or stated_size(wrapped) != wrapped.size { return none }
  contents = wrapped[prefix_size..]
  if wrapped[16..prefix_size] == sha256.sha256(contents) { contents } else { none }
}

pub proof fn contents_come_back(label: Str, contents: [u8]) {
  require label.size == 8
  claim unwrap(label, wrap(label, contents)) == contents
}

test "contents come back, unless any byte was changed, cut off or added" (contents: List<u8>) {
  wrapped = wrap("test0001", contents)
  expect unwrap("test0001", wrapped) == contents
  expect unwrap("test0002", wrapped) is none
  expect unwrap("test0001", wrapped + [0]) is none
  for at in 0..wrapped.size {
    var changed = copy wrapped
    changed[at] ^= 1
    expect unwrap("test0001", changed) is none and unwrap("test0001", wrapped[..at]) is none
  }
}
