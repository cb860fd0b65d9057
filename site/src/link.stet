// A gate as part of a link. It's disguised so that a friend doesn't read the order at a glance, but
// it's no secret from anyone who looks for it.
import codec
import ./gate { Gate }
import ./notation

pub fn token_for(gate: Gate) -> Text { codec.base64_url(notation.write(gate)) }

pub fn gate_in(token: Str) -> Gate? {
  bytes = try codec.from_base64_exact(token, codec.base64_url_safe)
  gate = try notation.read(try bytes.utf8())
  if gate.pieces.size >= 2 { gate } else { none }
}
