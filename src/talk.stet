// Handles one client's connection.
import net
import tasks
import server/listener
import ./decode
import ./encode

pub const options: listener.Options = listener.Options {
  shutdown_timeout: 4s,
  files_per_connection: 0,
  limits: tasks.Limits { cpu: :per_slice(10s), memory: 1 << 20 },
}

pub fn handle_connection(edit connection: listener.Connection) {
  connection.mark_idle()
  version = decode.hello(read_frame(edit connection))
    else return connection.send(encode.goodbye(:bad_frame))
  if version != decode.protocol_version { return connection.send(encode.goodbye(:wrong_version)) }
  connection.send(encode.welcome())
}

fn read_frame(edit connection: listener.Connection) -> List<u8> {
  size = connection.read_exact(2).load_be16(0)
  if size > decode.max_frame_size { fail listener.EndReason.too_long }
  connection.read_exact(size)
}

// The listener calls this whenever a connection ends, unless handle_connection returned normally.
pub fn send_goodbye(socket: net.Conn, reason: listener.EndReason) {
  goodbye: encode.Goodbye = match reason {
    :full => :full
    :draining => :shutting_down
    :too_long => :bad_frame
    :idle | :stopped(_) | :closed | :aborted => return
  }

  _ = Net.write(socket, encode.goodbye(goodbye))
}
