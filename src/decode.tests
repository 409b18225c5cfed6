import ./client

fn frame_of(sent: Move) -> List<u8> {
  copy client.move_frame(sent.number, sent.seen, sent.action)[2..]
}

test "a hello gives its version" {
  expect hello(each("\x01TREE\x01", "\x01TREE\x01more")) == :version_1
  expect hello(each("\x01TREE\0", "\x01TREE\x03", "\x01TREE\x03more")) == :other_version
  expect hello(each("", "\x01TREE", "\x02TREE\x01", "\x01BUSH\x01")) is none
}

test "a version 2 hello reads back, but not with a byte missing or to spare" (sent: Greeting) {
  frame = copy client.hello_v2(sent.key, sent.heard)[2..]
  expect hello(frame) == :version_2(sent)
  expect hello(frame + [0]) is none
  for size in 0..frame.size { expect hello(frame[..size]) is none }
}

test "a move reads back, but not with a byte missing or to spare" (sent: Move) {
  frame = frame_of(sent)
  expect move(frame, sent.player) == sent
  expect move(frame + [0], sent.player) is none
  for size in 0..frame.size { expect move(frame[..size], sent.player) is none }
}

test "a damaged move is either rejected or read for what it now says" (
  sent: Move,
  at: u8,
  byte: u8,
) {
  var frame = frame_of(sent)
  frame[at % frame.size] = byte
  if move(frame, sent.player) is some(found) { expect frame_of(found) == frame }
}

test "a cell outside the world or an unknown material is rejected" {
  start = "\x02\0\0\0\x01\0\0\0\0\0\0\0\0"
  expect move("{start}\x3f\x3f\x3f\x04", 0) is not none
  rest = each("\x40\0\0\x01", "\0\x40\0\x01", "\0\0\x40\x01", "\0\0\0\0", "\0\0\0\x05")
  expect move("{start}{rest}", 0) is none
}
