// Reads the frames that a client sends. PROTOCOL.md describes them.

pub const protocol_version = 1

// No frame of this version is as long, but another version's hello may be.
pub const max_frame_size = 64

// Returns the version that a hello asks for, or none if the frame isn't a hello.
pub fn hello(frame: [u8]) -> u8? { (try frame.strip_prefix("\x01TREE")).first() }

expect hello("\x01TREE\x01") == 1
expect hello(each("", "\x01TREE", "\x02TREE\x01", "\x01BUSH\x01")) is none
